// Short ways to write cards in the rules' tests, where a book is just a number.
import ./books { BookId }
import ./regulars { Card }

pub fn ids(numbers: [Int]) -> List<BookId> { numbers.map(number => BookId(number)) }

pub fn card(reader: Str, loved: [Int], gave_up: [Int] = []) -> Card {
  Card { id: 0, reader, loved: ids(loved), gave_up: ids(gave_up) }
}
