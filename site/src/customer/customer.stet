// The customer who is at the screen.
import storage
import ../display
import ../rules/books { Book, BookId }
import ../rules/paths { Path, find_paths, worth_offering }
import ../rules/steps { steps_along }
import ../rules/suggestions { suggest }
import ../rules/visits { Move, Visit }

live saved = storage.slot("visit", Visit())

pub live visit = @saved.value
pub live wanted = display.catalog.filter(book => not @visit.rejected.has(book.id))

pub live trail_steps = steps_along(display.web, @visit.trail)

// As much of the saved trail as the cards still support.
pub live trail: List<BookId> = match @visit.trail.first() {
  some(first) if display.web.is_linked(first) => [first] + @trail_steps.map(step => step.to)
  else => []
}

pub live next_books = suggest(display.web, @trail, @visit.rejected)

pub live familiar = book_at(@visit.familiar)
pub live daunting = book_at(@visit.daunting)

pub live offered: List<Path> = match (@familiar, @daunting) {
  (some(from), some(to)) => worth_offering(find_paths(display.web, from.id, to.id, @visit.rejected))
  else => []
}

// The number of stones that they asked for. Without one that's on offer, they get the gentlest.
var pace: Int? = none
pub live path = @offered.first_where(it => @pace == it.steps.size - 1) else @offered.last()

fn book_at(end: BookId?) -> Book? { display.book(try end) }

pub fn set_pace(stones: Int) { @pace = stones }

pub fn make(move: Move) {
  if move is :start(_) | :set_familiar(_) | :set_daunting(_) { @pace = none }
  @saved.change(it => it.make(move))
}

pub fn leave() { @saved.set(Visit()) }

// For a move that leads to another book, and so starts the screen afresh.
pub fn go(move: Move) {
  make(move)
  Window.focus("heading")
  Window.scroll_to("top")
}
