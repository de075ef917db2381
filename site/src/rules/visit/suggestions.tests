import ../fixtures { AnyClub, FewBooks, cards_of, club, few_books, ids }
import ../shop/regulars { Card }

fn suggested(cards: [Card], trail: [Int], rejected: [Int] = []) -> List<Int> {
  suggest(Links(cards), ids(trail), ids(rejected)).map(it => Int(it.step.to))
}

test "a book that everybody lists comes after one with fewer readers, and the page can say so" {
  cards = club("a", 4, [1, 2, 9]) + club("b", 6, [1, 9]) + club("others", 20, [9])
  expect suggested(cards, [1]) == [2, 9]

  links = Links(cards)
  all = suggest(links, ids([1]), [])
  expect all.map(it => it.step.link.readers) == [4, 10]
  expect passed_over(links, all, 1).map(step => step.to) == ids([9])
  expect passed_over(links, all, 2).is_empty()
}

test "a bestseller comes first if this book's fans love it far more often than others do" {
  (emma, rebecca, hype) = (1, 2, 3)
  cards = club("a", 5, [emma, hype])
    + club("b", 3, [emma, rebecca, hype])
    + club("c", 4, [rebecca])
    + club("d", 2, [hype])
    + club("others", 6, [9])
  links = Links(cards)
  expect links.is_bestseller(BookId(hype)) and not links.is_bestseller(BookId(rebecca))
  expect suggested(cards, [emma]) == [hype, rebecca]

  // Chance gives Hype 4 of its 8 shared readers, and Rebecca 2.8 of its 3.
  strengths = suggest(links, ids([emma]), []).map(it => Int(it.step.link.strength))
  expect strengths == [2 * 4000 / 24, 2 * 200 / 21]
}

test "the first book on a long trail still decides between two equal suggestions" {
  road = club("a", 3, [3, 4]) + club("b", 3, [4, 5]) + club("others", 40, [99])
  fork = club("c", 3, [5, 6]) + club("d", 3, [5, 7])
  starts = club("e", 3, [1, 3]) + club("f", 3, [2, 3]) + club("g", 3, [1, 6]) + club("h", 3, [2, 7])
  expect suggested(road + fork + starts, [1, 3, 4, 5]) == [6, 7]
  expect suggested(road + fork + starts, [2, 3, 4, 5]) == [7, 6]
}

test "a later book on the trail has more say than an earlier one" {
  cards = club("a", 3, [1, 3, 4]) + club("b", 3, [2, 3, 5]) + club("others", 30, [99])
  expect suggested(cards, [1, 2, 3]) == [5, 4]
  expect suggested(cards, [2, 1, 3]) == [4, 5]
}

test "a book falls behind when several fans of this one gave up on it" {
  cards = club("a", 4, [1, 2]) + club("b", 4, [1, 3]) + club("others", 30, [99])
  expect suggested(cards, [1]) == [2, 3]
  expect suggested(cards + club("c", 3, [1], [2]), [1]) == [3, 2]
}

test "every linked book is offered, unless it was visited or rejected" (
  clubs: List<AnyClub>,
  first: FewBooks,
  last: FewBooks,
  rejected: FewBooks,
) {
  cards = cards_of(clubs)
  (links, offered) = (Links(cards), suggested(cards, [first, last], [rejected]))
  for book in 0..few_books {
    is_linked = links.between(BookId(last), BookId(book)) is not none
    expect offered.has(book) == (is_linked and book != first and book != rejected)
  }
}

expect suggested(club("a", 3, [1, 2]), []).is_empty()
