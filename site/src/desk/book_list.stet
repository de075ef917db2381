// A field for one of a card's two lists.
import widgets/combobox { MultiSelect, Option }
import ../parts/matches { Match, most_matches }
import ../rules/shop/books { Book, BookId }
import ../rules/visit/browsing
import ../store

// `typed` is what's in the field and hasn't yet been picked. `on.new_title` asks for a book that
// the shop doesn't have.
pub view BookList(label: Str, edit listed: List<BookId>, edit typed: Text, on.new_title: Text) {
  live chosen = @listed.filter_map(id => store.shop.book(id)).map(option_for)

  fn choose(options: [Option]) {
    @listed = options.filter_map(id_in)
    if options.first_where(it => id_in(it) is none) is some(new) { on.new_title(new.label) }
  }

  <div class="book-list">
    <p class="eyebrow">{label}</p>
    <MultiSelect
      aria-label={label}
      placeholder="Type a title"
      chosen={@chosen}
      options={options_for(@typed)}
      on.search={@typed = value}
      on.change={choose(value)}
    >
      view row(option) {
        if id_in(option) is some(id) {
          <Match title={option.label} author={store.shop.book(id)?.author else ""}/>
        } else {
          <em>"Add “{option.label}” as a new book"</em>
        }
      }
    </MultiSelect>
  </div>
}

fn options_for(typed: Str) -> List<Option> {
  var options = browsing.search(store.shop.books, typed).map(option_for)
  options.truncate(most_matches)
  if not typed.is_blank() { options.push(Option { value: "new", label: typed.trim() }) }
  options
}

fn option_for(book: Book) -> Option { Option { value: "{Int(book.id)}", label: book.title } }

fn id_in(option: Option) -> BookId? { BookId(try option.value.to_int()) }
