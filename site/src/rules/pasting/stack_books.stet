// Works out which book each line of a stack means.
import ../shop/books { Book, BookId, BookKey }
import ../shop/shops { Shop, unsaved }
import ../spelling/names { name_key }
import ../spelling/titles { loose_keys, title_key }
import ./rolls { Answers, Name, Question, Roll }
import ./stack_lines { Line }

// `ids` has each line's book, or none if it has no title, or no author to choose between several.
// The books to add have the ids that the shop would give them.
pub data Books { ids: List<BookId?>, added: List<Book>, questions: List<Question> }

// A book as the shop has it, or as the stack names it from `line` on.
data Work { book: Book, book_key: BookKey, line: Int? }

// The shop's books, and then each of the stack's that matches none before it.
type Listing { works: List<Work> = [], by_title: Map<Text, List<Int>> = Map() }

fn Listing.add(edit self, book: Book, line: Int?) -> ignorable Int {
  book_key = book.key()
  @by_title.get_or_insert(book_key.title_key, []).push(@works.size)
  @works.push(Work { book, book_key, line })
  @works.size - 1
}

// Returns the place of the line's book, which is added if it's new. Of several that match, it's the
// one that has the line's author, or else the first.
fn Listing.place_of(edit self, line: Line) -> Int {
  key = BookKey(line.title, line.author)
  namesakes = copy @by_title.get_or_insert(key.title_key, [])
  found = namesakes.first_where(at => key.has_author() and @works[at].book_key == key)
    else namesakes.first_where(at => key.matches(@works[at].book_key))

  book = Book { id: BookId(unsaved), title: line.title, author: author_on(line), shelf: :other }
  place = found else return @add(book, line.number)
  edit work = @works[place]
  if work.line is not none and not work.book_key.has_author() {
    work.book.author = book.author
    work.book_key = key
  }

  place
}

// A dash or a question mark is no author, as it's none in a book's key.
fn author_on(line: Line) -> Text {
  if name_key(line.author).is_empty() { "" } else { line.author }
}

pub fn find_books(shop: Shop, lines: [Line], answers: Answers) -> Books {
  var listing = Listing {}, places = List<Int?>()
  for book in shop.books { listing.add(book, none) }

  for line in lines {
    places.push(if line.title.is_empty() { none } else { listing.place_of(line) })
  }

  roll = call_roll(listing.works, answers)
  var ids = List<BookId?>(), lines_of = Map<Int, List<Line>>()
  for i, line in lines {
    if places[i] is some(place) and not is_unclear(line, listing, roll) {
      meant = roll.stands_for(place)
      if meant < shop.books.size {
        ids.push(shop.books[meant].id)
      } else {
        lines_of.get_or_insert(meant, []).push(line)
        ids.push(BookId(shop.last_id + 1 + (lines_of.position(meant) else panic("it's just in"))))
      }
    } else {
      ids.push(none)
    }
  }

  var added = List<Book>()
  for place, its_lines in lines_of {
    id = BookId(shop.last_id + 1 + added.size)
    added.push(Book { ..filled_in(listing.works[place].book, its_lines), id })
  }

  Books { ids, added, questions: roll.questions }
}

fn call_roll(works: [Work], answers: Answers) -> Roll {
  var roll = Roll(), by_key = Map<Text, List<Int>>()
  for place, work in works {
    (title, author) = (work.book.title, work.book.author)
    label = if author.is_empty() { title } else { "{title}, by {author}" }
    name = Name { id: :book(work.book_key), label }
    keys = loose_keys(title)
    if work.line is some(line) {
      roll.add_like(name, line, keys.flat_map(it => by_key.get(it) else []), answers)
    } else {
      roll.add(name)
    }

    for it in keys { by_key.get_or_insert(it, []).push(place) }
  }

  roll
}

// Whether it has no author, and the answers have left several books under its title.
fn is_unclear(line: Line, listing: Listing, roll: Roll) -> Bool {
  if not name_key(line.author).is_empty() { return false }
  settled = listing.by_title[title_key(line.title)].filter(at => not roll.is_in_doubt(at))
  settled.any(at => roll.stands_for(at) != roll.stands_for(settled[0]))
}

// The book's own author comes before that of a line that was answered to mean it. Otherwise its
// own lines would no longer fit it if they were pasted again.
fn filled_in(book: Book, lines: [Line]) -> Book {
  author = ([book.author] + lines.map(author_on)).first_where(it => not it.is_empty()) else ""
  Book { ..book, author, shelf: lines.filter_map(it => it.shelf).first() else :other }
}
