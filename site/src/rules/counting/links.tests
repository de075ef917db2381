import ../fixtures { AnyClub, card, cards_of, club, few_books }

fn link(cards: [Card], from: Int, to: Int) -> Link? {
  Links(cards).between(BookId(from), BookId(to))
}

test "two readers don't make a link, and three do" {
  expect link(club("a", 2, [1, 2]), 1, 2) is none
  expect link(club("a", 3, [1, 2]), 1, 2)?.readers == 3
  expect link(club("a", 3, [1, 2]), 1, 1) is none
  expect link([], 1, 2) is none
}

test "a reader can't make a link by stuffing the box" {
  stuffed = [card("Ann", [1, 2]), card("ANN", [1, 2, 2]), card(" ann!", [2, 1]), card("Bo", [1, 2])]
  expect link(stuffed, 1, 2) is none
}

test "a reader supports a link between books that are on different cards of theirs" {
  expect link(club("a", 2, [1, 2]) + [card("Cy", [1]), card("Cy", [2])], 1, 2)?.readers == 3
}

test "giving up on a book is no support" {
  expect link(club("a", 2, [1, 2]) + club("b", 5, [1], [2]), 1, 2) is none
}

test "readers who gave up are only counted once there are several, and only in that direction" {
  fans = club("a", 4, [1, 2]) + club("others", 13, [9])
  expect link(fans + club("b", 2, [1], [2]), 1, 2) == link(fans + club("b", 2, [1]), 1, 2)

  // Of 20 readers, chance gives 7 * 4 / 20 = 1.4, and three who gave up cancel 1.5.
  cards = fans + club("b", 3, [1], [2])
  expect link(cards, 1, 2) == Link { readers: 4, put_off: 3, strength: 2 * 1100 / 17 }
  expect link(cards, 2, 1) == Link { readers: 4, put_off: 0, strength: 2 * 2600 / 17 }
}

test "a bestseller is loved by half of a shop that has twenty readers" {
  links = Links(club("a", 10, [1]) + club("b", 9, [2]) + club("c", 1, [3]))
  expect links.is_bestseller(BookId(1)) and not links.is_bestseller(BookId(2))
  expect not Links(club("a", 19, [1])).is_bestseller(BookId(1))
}

test "entering every card again, in capitals and in another order, changes nothing" (
  clubs: List<AnyClub>,
) {
  cards = cards_of(clubs)
  again = cards.reversed().map(it => Card { ..it, reader: it.reader.upper_ascii() })
  expect Links(again + cards) == Links(cards)
}

test "the links don't depend on who the readers are" (clubs: List<AnyClub>) {
  cards = cards_of(clubs)
  expect Links(cards.map(it => Card { ..it, reader: "Not {it.reader}" })) == Links(cards)
}

test "each count matches a plain count of the names on the cards" (clubs: List<AnyClub>) {
  cards = cards_of(clubs)
  links = Links(cards)
  for from in 0..few_books {
    for to in 0..few_books {
      count = names_of_fans(cards, from).intersection(names_of_fans(cards, to)).size
      expected = if from != to and count >= 3 { count } else { 0 }
      expect (links.between(BookId(from), BookId(to))?.readers else 0) == expected
    }
  }
}

fn names_of_fans(cards: [Card], book: Int) -> Set<Text> {
  Set.of(cards.filter(it => it.loved.has(BookId(book))).map(it => it.reader))
}

test "each count of readers who gave up matches a plain count of names" (clubs: List<AnyClub>) {
  cards = cards_of(clubs)
  links = Links(cards)
  for to in 0..few_books {
    quitters = names_of_quitters(cards, to)
    expect links.gave_up_on(BookId(to)) == if quitters.size >= 3 { quitters.size } else { none }
    for from in 0..few_books {
      found = links.between(BookId(from), BookId(to)) else continue
      count = names_of_fans(cards, from).intersection(quitters).size
      expect found.put_off == if count >= 3 { count } else { 0 }
    }
  }
}

fn names_of_quitters(cards: [Card], book: Int) -> Set<Text> {
  names = cards.filter(it => it.gave_up.has(BookId(book))).map(it => it.reader)
  Set.of(names).difference(names_of_fans(cards, book))
}
