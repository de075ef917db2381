// The customer who is at the screen.
import storage
import ../display
import ../rules/visits { Move, Visit }

live saved = storage.slot("visit", Visit())

pub live visit = @saved.value

// The book that their trail starts from, unless it has lost all its links.
pub live favorite = if @visit.trail.first() is some(id) { display.book(id) } else { none }

pub fn make(move: Move) { @saved.change(it => it.make(move)) }

pub fn leave() { @saved.set(Visit()) }
