// The customer who is at the screen.
import storage
import ../display
import ../rules/counting/steps { steps_along }
import ../rules/shop/books { Book, BookId }
import ../rules/shop/merges { Merge }
import ../rules/visit/offers
import ../rules/visit/visits { Move, Visit }

live saved = storage.slot("visit", Visit())
live departures = storage.slot("departures", 0)

// It changes in every tab when the customer leaves, so that their screens can start afresh.
pub live number = @departures.value

pub live visit = @saved.value.in_shop(display.catalog)
pub live wanted = display.catalog.filter(book => not @visit.rejected.has(book.id))

pub live trail_steps = steps_along(display.web, @visit.trail)
pub live trail = offers.trail_of(display.web, @visit)
pub live next_books = offers.next_books(display.web, @visit)

pub live familiar = book_at(@visit.familiar)
pub live daunting = book_at(@visit.daunting)

pub live offered = offers.paths_for(display.web, @visit)

// The number of stones that they asked for. Without one that's on offer, they get the gentlest.
var pace: Int? = none
pub live path = offers.path_with(@offered, @pace)

fn book_at(end: BookId?) -> Book? { display.book(try end) }

pub fn set_pace(stones: Int) { @pace = stones }

pub fn make(move: Move) {
  if move is :start(_) | :set_familiar(_) | :set_daunting(_) { @pace = none }
  stock = copy display.catalog
  @saved.change(it => it.make(stock, move))
}

// desk/book_changes.stet calls these two, and says why. `stock` has the unlinked books too.
pub fn note_rejections(stock: [Book]) { @saved.change(it => it = it.in_shop(stock)) }

pub fn follow_merge(stock: [Book], merge: Merge) {
  @saved.change(it => it.follow_merge(stock, merge))
}

pub fn leave() {
  @saved.set(Visit())
  @departures.change(it => it += 1)
}

// For a move that leads to another book, and so starts the screen afresh.
pub fn go(move: Move) {
  make(move)
  Window.focus("heading")
  Window.scroll_to("top")
}
