// Adding, correcting and removing one book.
part of shops

pub table BookProblem | message: Str {
  untitled            | "A book needs a title."
  repeated            | "The shop already has that book."
  no_room             | "The shop has no room for another book."
}

pub fn Shop.book_problem(self, book: Book) -> BookProblem? {
  if book.title.is_blank() { return :untitled }
  if @comes_to_repeat(book) { return :repeated }
  if @last_id >= highest_id and @book(book.id) is none { return :no_room }
  none
}

// Two entries that already match can still be corrected, until they're merged.
fn Shop.comes_to_repeat(self, book: Book) -> Bool {
  (key, saved_key) = (book.key(), @book(book.id).map(it => it.key()))
  others = @books.filter_map(it => if it.id != book.id { it.key() } else { none })
  others.any(other => key.matches(other) and not (saved_key is some(it) and it.matches(other)))
}

// Replaces the book that has the same id, or else adds this one. Returns its id, or none if it has
// a problem.
pub fn Shop.put_book(edit self, book: Book) -> BookId? {
  claim (result is none) == (old @book_problem(book) is not none)
  claim if result is some(id) { @books.has(Book { ..book, id }) } else { self == old self }
  claim @cards == old @cards
  claim every other in old @books { other.id == book.id or @books.has(other) }

  if @book_problem(book) is not none { return none }
  if @books.find_where(it => it.id == book.id) is some(at) {
    @books[at] = book
    return book.id
  }

  @last_id += 1
  @books.push(Book { ..book, id: BookId(@last_id) })
  BookId(@last_id)
}

// A book stays for as long as a card lists it.
pub fn Shop.remove_book(edit self, id: BookId) {
  claim @cards == old @cards
  claim every other in old @books { other.id == id or @books.has(other) }

  if @cards.any(card => card.loved.has(id) or card.gave_up.has(id)) { return }
  @books.retain(book => book.id != id)
}
