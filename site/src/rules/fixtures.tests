// Short ways to write cards in the rules' tests, where a book is just a number.
import json
import random { Rng }
import ./shop/books { Book, BookId, Shelf }
import ./shop/regulars { Card }
import ./shop/shops { Shop }

pub fn ids(numbers: [Int]) -> List<BookId> { numbers.map(number => BookId(number)) }

pub fn card(reader: Str, loved: [Int], gave_up: [Int] = []) -> Card {
  Card { id: 0, reader, loved: ids(loved), gave_up: ids(gave_up) }
}

// Cards from `count` different readers, who all say the same.
pub fn club(name: Str, count: Size, loved: [Int], gave_up: [Int] = []) -> List<Card> {
  List.filled_by(count, member => card("{name} {member}", loved, gave_up))
}

// Generated shops have few books and few names, so that their cards overlap and repeat.
pub const few_books = 7

pub type FewBooks = Int where 0 <= it < few_books
pub type FewReaders = Int where 1 <= it <= 5
pub data AnyClub { name: FewBooks, count: FewReaders, loved: [FewBooks; 3], gave_up: FewBooks? }

pub fn cards_of(clubs: [AnyClub]) -> List<Card> {
  clubs.flat_map(it => {
    gave_up: List<Int> = if it.gave_up is some(book) { [book] } else { [] }
    club("Club {it.name} no.", it.count, it.loved.map(book => Int(book)), gave_up)
  })
}

// Cards for books 1 to `count`, in which a club loves books whose numbers are close. So some pairs
// are joined in many ways, some are too far apart, and some aren't joined at all. About half the
// clubs love book 1 as well.
pub fn strung_out_cards(edit rng: Rng, count: Int) -> List<Card> {
  var cards = List<Card>()
  for number in 0..2 * count {
    first = 2 + rng.below(count - 4)
    var loved: List<Int> = [first, first + 1 + rng.below(3)]
    if rng.chance(0.5) { loved.push(1) }
    gave_up = [first + rng.below(4)].filter(it => not loved.has(it))
    cards += club("Patron {number} no.", 2 + rng.below(5), loved, gave_up)
  }

  cards
}

pub fn book(id: Int, title: Str, author: Str = "", shelf: Shelf = :other) -> Book {
  Book { id: BookId(id), title, author, shelf }
}

// Numbers the books and the cards from 1.
pub fn shop_of(name: Str, titles: [Text], cards: [Card], code: Text? = none) -> Shop {
  stock = List.filled_by(titles.size, i => book(i + 1, titles[i]))
  Shop(name, stock, List.filled_by(cards.size, i => Card { ..cards[i], id: i + 1 }), code: code)
}

pub fn empty_shop() -> Shop { shop_of("Shop", [], [], code: "4321") }

// It has one reader and three books with authors, for a stack's names and titles to be like.
pub fn jo_lees_shop() -> Shop {
  stock = [
    book(1, "Dune", "Frank Herbert"),
    book(2, "Emma", "Jane Austen"),
    book(3, "The Hobbit", "J.R.R. Tolkien"),
  ]

  Shop("Shop", stock, [Card { ..card("Jo Lee", [1, 2]), id: 4 }], code: "4321")
}

// In Jo Lee's shop, it needs no answers. It adds two readers, Ulysses and Piranesi, and links Dune
// with Emma. Capitals vary, each reader comes up twice, and Cy both gives up on Dune and loves it.
pub const plain_stack = """
  Reader | Title | Author | Verdict | Shelf
  Bo Chan | dune
  | Emma | Jane Austen | Loved
  | Ulysses | | gave up
  Cy Diaz | DUNE | | gave up
  | ulysses | James Joyce | | classics

  bo chan | Piranesi
  Cy Diaz | Emma
  | Dune
  """

// Kim is the only way from Emma to Ulysses, and no book has an author.
pub fn kim_stack() -> Text {
  near = ["Ann Orr", "Bo Chan", "Cy Diaz"].map(it => "{it} | Emma\n| Kim")
  far = ["Di Fox", "Ed Gray", "Flo Hart"].map(it => "{it} | Kim\n| Ulysses")
  (near + far).join("\n")
}

// "Member n" loved the eight books from "Title n" on.
pub fn members_stack(count: Int) -> Text {
  var text = ""
  for member in 1..=count {
    for title in member..member + 8 { text.add("Member {member} | Title {title}\n") }
  }

  text
}

// A shop's fields, with nothing to keep them sound.
pub data Loose { name: Text, books: List<Book>, cards: List<Card>, last_id: Int }
pub Loose is json.Json

pub type Damage =
  | lost_book
  | same_book_id
  | same_card_id
  | unsigned
  | listed_twice
  | low_count
  | high_count

pub fn spoil(edit shop: Loose, damage: Damage) {
  match damage {
    :lost_book => _ = shop.books.remove(0)
    :same_book_id => shop.books.push(shop.books[0])
    :same_card_id => shop.cards.push(shop.cards[0])
    :unsigned => shop.cards[0].reader = ""
    :listed_twice => shop.cards[0].loved.push(shop.cards[0].loved[0])
    :low_count => shop.last_id -= 1
    :high_count => shop.last_id = Int.max_value()
  }
}
