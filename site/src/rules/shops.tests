import ./fixtures { ids }

fn two_books() -> Shop {
  stock = [fixtures.book(1, "Emma", "Jane Austen"), fixtures.book(2, "Dune", "Frank Herbert")]
  Shop { name: "Test", books: stock, cards: [], last_id: 2 }
}

test "a card needs a name and a book, and can't contradict itself" {
  expect card_problem(fixtures.card(" ? ", [1])) == :unsigned
  expect card_problem(fixtures.card("Ann", [])) == :empty
  expect card_problem(fixtures.card("Ann", [1, 2], [2])) == :contradictory
  expect card_problem(fixtures.card("Ann", [], [2])) is none
}

test "a corrected card takes the place of the old one, and a removed card's id isn't used again" {
  var shop = two_books()
  expect shop.put_card(fixtures.card("Ann", [1]))
  expect shop.put_card(fixtures.card("ANN", [1]))
  expect shop.other_cards_by(shop.cards[0]) == [shop.cards[1]]
  expect shop.put_card(Card { ..shop.cards[0], loved: ids([2]) })
  shop.remove_card(4)
  expect shop.put_card(fixtures.card("Bo", [1]))
  expect shop.cards.map(it => (it.id, it.loved)) == [(3, ids([2])), (5, ids([1]))]
}

test "a book can't be added twice, but two authors can share a title" {
  shop = two_books()
  expect shop.book_problem(fixtures.book(unsaved, "EMMA.", "jane austen")) == :repeated
  expect shop.book_problem(fixtures.book(unsaved, "Emma")) == :repeated
  expect shop.book_problem(fixtures.book(unsaved, " ")) == :untitled
  expect shop.book_problem(fixtures.book(unsaved, "Emma", "Kaoru Mori")) is none
  expect shop.book_problem(shop.books[0]) is none
}

test "only a book that's on no card can be removed" {
  var shop = two_books()
  expect shop.put_card(fixtures.card("Ann", [], [1]))
  for id in ids([1, 2]) { shop.remove_book(id) }

  expect shop.books.map(it => it.title) == ["Emma"]
  expect shop.tidied(fixtures.card("Bo", [1, 2], [2])) == fixtures.card("Bo", [1])
}

test "one author's books on C and C++ are two books" {
  shop = Shop("Test", [fixtures.book(1, "C: The Complete Reference", "Herbert Schildt")], [])
  other = fixtures.book(unsaved, "C++: The Complete Reference", "Herbert Schildt")
  expect shop.book_problem(other) is none
}

test "a sign that's read aloud makes another title, and punctuation doesn't" {
  signs = ["", "+", "++", "#", "$", "£", "€", "%", "=", "½"]
  (sign, other_sign, mark) = (each(signs), each(signs), each("", ":", " -", "?", "’", "…"))
  shop = Shop("Test", [fixtures.book(1, "C{sign} Primer")], [])
  problem = shop.book_problem(fixtures.book(unsaved, "c{other_sign}{mark} primer"))
  expect (problem == :repeated) == (sign == other_sign)
}

test "a like reader is listed once, and only for a card that would bring in a new one" {
  cards = ["JoLee", "Jo Lee", "jo lee", "J. Lee", "Bo Chan"].map(it => fixtures.card(it, [1]))
  shop = fixtures.shop_of("Test", ["Emma"], cards)
  expect shop.readers_like(fixtures.card("Lee, Jo", [1])) == ["Jo Lee", "J. Lee"]
  expect shop.readers_like(fixtures.card("JO LEE", [1])) == []

  // These are corrections: to the same reader, to one who has other cards, and to a new one.
  expect shop.readers_like(Card { ..shop.cards[3], reader: "j lee" }) == []
  expect shop.readers_like(Card { ..shop.cards[4], reader: "j lee" }) == []
  expect shop.readers_like(Card { ..shop.cards[3], reader: "Lee, J." }) == ["Jo Lee"]
}
