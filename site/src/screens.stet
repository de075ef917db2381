// Which screen is showing. It isn't in the address, so the page works on any host, in any folder.
import ./desk/lock

pub table Screen | label: Str {
  wandering      | "Wander"
  crossing       | "Stepping stones"
  bookselling    | "Bookseller"
}

pub var current = Screen.wandering

pub fn show(screen: Screen) {
  if screen != @current { lock.close() }
  @current = screen
}
