// Finding a book to begin with.
import text_search
import ../counting/links { Links }
import ../shop/books { Book, Shelf, in_title_order }
import ../spelling/letters { as_seen }
import ../spelling/names { name_key }
import ../spelling/titles { title_key }

// Customers only see books that are linked. In a young shop, the others would spell out the
// lists of its first few readers.
pub fn on_display(catalog: [Book], links: Links) -> List<Book> {
  claim every book in result { links.is_linked(book.id) }
  claim every book in catalog { result.has(book) or not links.is_linked(book.id) }

  in_title_order(catalog.filter(book => links.is_linked(book.id)))
}

// Returns the books whose title or author has each word that was typed. Titles that are just
// what was typed come first, and then those that begin with it.
pub fn search(catalog: [Book], typed: Str) -> List<Book> {
  claim every book in result { catalog.has(book) }

  // Enter takes the first, so no other book may come before one whose whole title was typed.
  claim every later, book in result {
    if not typed.is_blank() and title_key(book.title) == title_key(typed) {
      every earlier in 0..later { title_key(result[earlier].title) == title_key(typed) }
    }
  }

  words = text_search.fold(as_seen(typed)).split(' ').list().map(word => name_key(word))
  found = catalog.filter(book => {
    name = name_key("{book.title} {book.author}")
    words.all(word => name.contains(word))
  })

  start = name_key(typed)
  whole: Text? = if typed.is_blank() { none } else { title_key(typed) }
  found.sorted_by(
    book => (
      whole != title_key(book.title),
      not name_key(book.title).starts_with(start),
      book.title[..],
    )
  )
}

// Returns well-linked books to start from, taking one from each shelf in turn.
pub fn starters(catalog: [Book], links: Links, count: Size) -> List<Book> {
  best_first =
    catalog.sorted_by(book => (links.is_bestseller(book.id), -links.neighbors(book.id).size))

  var taken = Map<Shelf, Int>(), turns = List<(Int, Book)>()
  for book in best_first {
    taken.get_or_insert(book.shelf, 0) += 1
    turns.push((taken[book.shelf], book))
  }

  turns.sort_by(((turn, book)) => (turn, Int(book.shelf)))
  turns.truncate(count)
  turns.map(((_, book)) => book)
}

// Returns the books that the most readers gave up on, which make good destinations.
pub fn most_daunting(catalog: [Book], links: Links, count: Size) -> List<Book> {
  var found =
    catalog.filter(it => links.gave_up_on(it.id) is not none and not links.is_bestseller(it.id))
  found.sort_by(book => -(links.gave_up_on(book.id) else 0))
  found.truncate(count)
  found
}
