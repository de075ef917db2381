// Every book that the shop knows of, including those that customers can't see yet.
import fields
import extra/data_table { DataTable, actions_column, column }
import ../display
import ../rules/shop/books { Book, BookId }
import ../rules/shop/regulars { gather }
import ../store
import ./book_changes
import ./book_form { new_book }
import ./row_buttons { RowButtons }

pub data BookRow {
  id: Int,
  title: Text,
  author: Text,
  shelf: Text,
  loved: Int,
  gave_up: Int,
  links: Int,
}

pub BookRow is fields.Fields

pub view Stock(on.open: Book) {
  live rows = book_rows()
  live columns = [
    column("title", "Book"),
    column("author", "By"),
    column("shelf", "On shelf", filter: true),
    column("loved", "Loved by", numeric: true),
    column("gave_up", "Gave up", numeric: true),
    column("links", "Links", numeric: true),
    actions_column("Change", width: 96),
  ]
  live table = data_table.table(@rows, row => "{row.id}", @columns, default_sort: "title")

  <DataTable table={@table} label="Books" empty="There are no books yet.">
    view buttons() {
      <button class="primary" on.click={on.open(new_book(""))}>"Add a book"</button>
    }
    view cell(row, field) {
      if field == "actions" {
        <RowButtons
          name={row.title}
          can_remove={row.loved + row.gave_up == 0}
          on.correct={on.open(store.shop.book(BookId(row.id)) else return)}
          on.remove={book_changes.remove_book(BookId(row.id))}
        />
      } else {
        {@table.cell_text(row, field)}
      }
    }
  </DataTable>
}

fn book_rows() -> List<BookRow> {
  tastes = gather(store.shop.cards).values()
  store.shop.books.map(book => BookRow {
    id: Int(book.id),
    title: book.title,
    author: book.author,
    shelf: book.shelf.label,
    loved: tastes.count(taste => taste.loved.has(book.id)),
    gave_up: tastes.count(taste => taste.abandoned(book.id)),
    links: display.web.neighbors(book.id).size,
  })
}
