// A field for one of a card's two lists.
import widgets/combobox { MultiSelect, Option }
import ../rules/books { Book, BookId }
import ../rules/browsing
import ../store

const most_matches = 40

// `typed` is what's in the field and hasn't yet been picked.
pub view BookList(label: Str, edit listed: List<BookId>, edit typed: Text) {
  live chosen = @listed.filter_map(id => store.shop.book(id)).map(option_for)
  live found = browsing.search(store.shop.books, @typed).map(option_for)

  <div class="book-list">
    <p class="eyebrow">{label}</p>
    <MultiSelect
      aria-label={label}
      placeholder="Type a title"
      chosen={@chosen}
      options={@found[..min(@found.size, most_matches)]}
      on.search={@typed = value}
      on.change={@listed = value.filter_map(id_in)}
    >
      view row(option) {
        <span>{option.label} " " <small class="muted">{author_of(option) else ""}</small></span>
      }
    </MultiSelect>
  </div>
}

fn option_for(book: Book) -> Option { Option { value: "{Int(book.id)}", label: book.title } }

fn id_in(option: Option) -> BookId? { BookId(try option.value.to_int()) }

fn author_of(option: Option) -> Text? { store.shop.book(try id_in(option))?.author }
