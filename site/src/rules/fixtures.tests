// Short ways to write cards in the rules' tests, where a book is just a number.
import ./books { Book, BookId, Shelf }
import ./regulars { Card }

pub fn ids(numbers: [Int]) -> List<BookId> { numbers.map(number => BookId(number)) }

pub fn card(reader: Str, loved: [Int], gave_up: [Int] = []) -> Card {
  Card { id: 0, reader, loved: ids(loved), gave_up: ids(gave_up) }
}

// Cards from `count` different readers, who all say the same.
pub fn club(name: Str, count: Size, loved: [Int], gave_up: [Int] = []) -> List<Card> {
  List.filled_by(count, member => card("{name} {member}", loved, gave_up))
}

// Generated shops have few books and few names, so that their cards overlap and repeat.
pub const few_books = 7

pub type FewBooks = Int where 0 <= it < few_books
pub type FewReaders = Int where 1 <= it <= 5
pub data AnyClub { name: FewBooks, count: FewReaders, loved: [FewBooks; 3], gave_up: FewBooks? }

pub fn cards_of(clubs: [AnyClub]) -> List<Card> {
  clubs.flat_map(it => {
    gave_up: List<Int> = if it.gave_up is some(book) { [book] } else { [] }
    club("Club {it.name} no.", it.count, it.loved.map(book => Int(book)), gave_up)
  })
}

pub fn book(id: Int, title: Str, author: Str = "", shelf: Shelf = :other) -> Book {
  Book { id: BookId(id), title, author, shelf }
}
