// Saying no to a book, and taking that back.
import icons { Icon }
import widgets/dialog
import widgets/toasts
import ../display
import ../rules/shop/books { Book }
import ./customer

pub view RejectButton(book: Book, children: view(), ...button) {
  <button aria-label="Not for me: {book.title}" on.click={reject(book)} ...>
    <Icon name={icons.x}/>
    children()
  </button>
}

fn reject(book: Book) {
  if customer.trail.has(book.id) { toasts.show("Your trail now ends before {book.title}.") }
  customer.make(:reject(book.id))
}

// A search and the map still show a rejected book, and ask before it's chosen there.
pub fn is_wanted(book: Book) -> Bool {
  if not customer.visit.rejected.has(book.id) { return true }
  question = "You said that {book.title} isn't for you. Bring it back?"
  if not await dialog.confirm(question, accept: "Bring it back") { return false }
  customer.make(:reconsider(book.id))
  true
}

pub view RejectedPile() {
  live pile = customer.visit.rejected.entries().filter_map(id => display.book(id))

  if not @pile.is_empty() {
    <section class="row pile" aria-label="Not for me">
      <p class="eyebrow">"Not for me"</p>
      for book in @pile {
        <button
          class="small"
          aria-label="Bring back {book.title}"
          data-tip="Bring it back"
          on.click={customer.make(:reconsider(book.id))}
        >
          <s>{book.title}</s>
          <Icon name={icons.undo_2}/>
        </button>
      }
    </section>
  }
}
