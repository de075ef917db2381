// The customer who is at the screen.
import storage
import ../display
import ../rules/books { BookId }
import ../rules/steps { steps_along }
import ../rules/suggestions { suggest }
import ../rules/visits { Move, Visit }

live saved = storage.slot("visit", Visit())

pub live visit = @saved.value
pub live trail_steps = steps_along(display.web, @visit.trail)

// As much of the saved trail as the cards still support.
pub live trail: List<BookId> = match @visit.trail.first() {
  some(first) if display.web.is_linked(first) => [first] + @trail_steps.map(step => step.to)
  else => []
}

pub live next_books = suggest(display.web, @trail, @visit.rejected)

pub fn make(move: Move) { @saved.change(it => it.make(move)) }

// For a move that leads to another book, and so starts the screen afresh.
pub fn go(move: Move) {
  make(move)
  Window.focus("heading")
  Window.scroll_to("top")
}
