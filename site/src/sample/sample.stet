// The shop that the page opens with. Its books are real, and its readers are invented.
//
// Each line of books.txt has a title, an author, a shelf, an emblem and a note. Each line of
// circles.txt has the books that one circle of readers tends to love, and after a minus, one that
// defeats them.
import random { Rng }
import ../rules/shop/books { Book, BookId, Shelf }
import ../rules/shop/emblems { Emblem }
import ../rules/shop/regulars { Card }
import ../rules/shop/shops { Shop }

const book_lines: Str = embed "books.txt"
const circle_lines: Str = embed "circles.txt"

const first_names = [
  "Ada", "Bram", "Chloé", "Dev", "Esme", "Farid", "Greta", "Hugo", "Imani", "Jonas", "Keiko",
  "Luis", "Maeve", "Noor", "Otto", "Priya", "Rafa", "Sunniva", "Tomás",
]

const last_names = [
  "Abara", "Birch", "Castell", "Dunne", "Eklund", "Fenn", "Grewal", "Holt", "Ito", "Joyner",
  "Kovač", "Lark", "Moreau", "Nwosu", "Orr", "Pike", "Quill",
]

const stock = read_books()
const box = invent_cards()

pub const shop = Shop("Heron Lane Books", stock, box)

pub fn id_of(title: Str) -> BookId {
  stock.first_where(book => book.title == title)?.id else panic("the sample has no such title")
}

fn read_books() -> List<Book> {
  var found = List<Book>()
  for i, line in book_lines.lines() {
    [title, author, shelf_name, emblem_name, note] =
      line.split_text(" | ").list() else panic("a bad line")
    shelf = Shelf.from_name(shelf_name) else panic("an unknown shelf")
    emblem = Emblem.from_name(emblem_name) else panic("an unknown emblem")
    found.push(Book { id: BookId(i + 1), title, author, shelf, emblem, note })
  }

  found
}

fn invent_cards() -> List<Card> {
  var rng = random.new(7), cards = List<Card>()
  for circle in circle_lines.lines() {
    for _ in 0..8 + rng.below(5) { cards.push(invent_card(edit rng, cards.size + 1, circle)) }
  }

  // As in any shop, a few people have forgotten that they already left a card.
  for original in rng.sample(cards, 9) { cards.push(Card { ..original, id: cards.size + 1 }) }

  rng.shuffle(edit cards)
  cards
}

fn invent_card(edit rng: Rng, id: Int, circle: Str) -> Card {
  var loved = Set<BookId>(), gave_up = Set<BookId>()
  for entry in circle.split_text(" | ") {
    if entry.strip_prefix("-") is some(title) {
      if rng.chance(0.5) { gave_up.add(id_of(title)) }
    } else if rng.chance(0.82) {
      loved.add(id_of(entry))
    }
  }

  if rng.chance(0.62) { loved.add(id_of("The Midnight Library")) }
  if rng.chance(0.56) { loved.add(id_of("Lessons in Chemistry")) }
  if rng.chance(0.5) { loved.add(stock[rng.below(stock.size)].id) }

  // The two lists' sizes have no common factor, so every pair of names comes before any repeats.
  reader = "{first_names[id % first_names.size]} {last_names[id % last_names.size]}"
  Card { id, reader, loved: loved.difference(gave_up).keys(), gave_up: gave_up.keys() }
}
