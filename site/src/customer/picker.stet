// A field that finds a book by its title or its author.
import widgets/combobox { Combobox }
import ../display
import ../parts/matches { Match, most_matches }
import ../rules/shop/books { Book, BookId }
import ../rules/visit/browsing
import ./rejecting { is_wanted }

pub view BookPicker(label: Str, placeholder: Str, on.pick: BookId) {
  var typed = ""
  live found = browsing.search(display.catalog, @typed)

  action choose(book: Book) {
    restart if running

    @typed = ""
    if await is_wanted(book) { await on.pick(book.id) }
  }

  <Combobox
    aria-label={label}
    placeholder={placeholder}
    text={@typed}
    options={@found[..min(@found.size, most_matches)]}
    mode={:auto_highlight}
    no_options="No book by that name has enough readers yet."
    on.input={@typed = value}
    on.pick={choose(value)}
  >
    view row(book) {
      <Match title={book.title} author={book.author}/>
    }
  </Combobox>
}
