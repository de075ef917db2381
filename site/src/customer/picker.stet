// A field that finds a book by its title or its author.
import widgets/combobox { Combobox }
import ../display
import ../rules/books { BookId }
import ../rules/browsing

const most_matches = 40

pub view BookPicker(label: Str, placeholder: Str, on.pick: BookId) {
  var typed = ""
  live found = browsing.search(display.catalog, @typed)

  <Combobox
    aria-label={label}
    placeholder={placeholder}
    text={@typed}
    options={@found[..min(@found.size, most_matches)]}
    mode={:auto_highlight}
    no_options="No book by that name has enough readers yet."
    on.input={@typed = value}
    on.pick={
      @typed = ""
      on.pick(value.id)
    }
  >
    view row(book) {
      <span>{book.title} " " <small class="muted">{book.author}</small></span>
    }
  </Combobox>
}
