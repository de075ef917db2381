import ../fixtures { ids }

fn two_books() -> Shop {
  stock = [fixtures.book(1, "Emma", "Jane Austen"), fixtures.book(2, "Dune", "Frank Herbert")]
  Shop { name: "Test", books: stock, cards: [], last_id: 2 }
}

test "a card needs a name and a book, and can't contradict itself" {
  shop = two_books()
  expect shop.problem_filing(fixtures.card(" ? ", [1])) == :unsigned
  expect shop.problem_filing(fixtures.card("Ann", [])) == :empty
  expect shop.problem_filing(fixtures.card("Ann", [1, 2], [2])) == :contradictory
  expect shop.problem_filing(fixtures.card("Ann", [], [2])) is none
}

test "a corrected card takes the place of the old one, and a removed card's id isn't used again" {
  var shop = two_books()
  expect shop.put_card(fixtures.card("Ann", [1]))
  expect shop.put_card(fixtures.card("ANN", [1]))
  expect shop.other_cards_by(shop.cards[0]) == [shop.cards[1]]
  expect shop.put_card(Card { ..shop.cards[0], loved: ids([2]) })
  shop.remove_card(4)
  expect shop.put_card(fixtures.card("Bo", [1]))
  expect shop.cards.map(it => (it.id, it.loved)) == [(3, ids([2])), (5, ids([1]))]
}

test "a book can't be added twice, but two authors can share a title" {
  shop = two_books()
  expect shop.book_problem(fixtures.book(unsaved, "EMMA.", "jane austen")) == :repeated
  expect shop.book_problem(fixtures.book(unsaved, "Emma")) == :repeated
  expect shop.book_problem(fixtures.book(unsaved, " ")) == :untitled
  expect shop.book_problem(fixtures.book(unsaved, "Emma", "Kaoru Mori")) is none
  expect shop.book_problem(shop.books[0]) is none
}

test "only a book that's on no card can be removed" {
  var shop = two_books()
  expect shop.put_card(fixtures.card("Ann", [], [1]))
  for id in ids([1, 2]) { shop.remove_book(id) }

  expect shop.books.map(it => it.title) == ["Emma"]
  expect shop.tidied(fixtures.card("Bo", [1, 2], [2])) == fixtures.card("Bo", [1])
}

test "one author's books on C and C++ are two books" {
  shop = Shop("Test", [fixtures.book(1, "C: The Complete Reference", "Herbert Schildt")], [])
  other = fixtures.book(unsaved, "C++: The Complete Reference", "Herbert Schildt")
  expect shop.book_problem(other) is none
}

test "a sign that's read aloud makes another title, and punctuation doesn't" {
  signs = ["", "+", "++", "#", "$", "£", "€", "%", "=", "½"]
  (sign, other_sign, mark) = (each(signs), each(signs), each("", ":", " -", "?", "’", "…"))
  shop = Shop("Test", [fixtures.book(1, "C{sign} Primer")], [])
  problem = shop.book_problem(fixtures.book(unsaved, "c{other_sign}{mark} primer"))
  expect (problem == :repeated) == (sign == other_sign)
}

test "a like reader is listed once, and only for a card that would bring in a new one" {
  cards = ["JoLee", "Jo Lee", "jo lee", "J. Lee", "Bo Chan"].map(it => fixtures.card(it, [1]))
  shop = fixtures.shop_of("Test", ["Emma"], cards)
  expect shop.readers_like(fixtures.card("Lee, Jo", [1])) == ["Jo Lee", "J. Lee"]
  expect shop.readers_like(fixtures.card("JO LEE", [1])) == []

  // These are corrections: to the same reader, to one who has other cards, and to a new one.
  expect shop.readers_like(Card { ..shop.cards[3], reader: "j lee" }) == []
  expect shop.readers_like(Card { ..shop.cards[4], reader: "j lee" }) == []
  expect shop.readers_like(Card { ..shop.cards[3], reader: "Lee, J." }) == ["Jo Lee"]
}

fn small_stack() -> Stack {
  cards = [
    Card { ..fixtures.card("Ann", [1, 3]), id: 4 },
    Card { ..fixtures.card("Bo", [2]), id: 5 },
  ]
  Stack { books: [fixtures.book(3, "Kim")], cards }
}

test "a stack is only filed in the shop that was seen, and taking it back frees no id" {
  var shop = two_books()
  expect not shop.put_stack(Shop { ..shop, name: "Other" }, small_stack()) and shop == two_books()
  expect shop.put_stack(two_books(), small_stack())
  expect shop.books.size == 3 and shop.cards == small_stack().cards
  filing = Filing { before: two_books(), after: shop }
  expect shop.taken_back(filing) == Shop { ..two_books(), last_id: 5 }
  shop.remove_card(4)
  expect shop.taken_back(filing) is none
}

test "none of a stack is filed if any of it has a problem, or there's no room for it all" {
  var stack = small_stack(), shop = two_books()
  match each(0..7) {
    0 => stack.books[0].title = " "
    1 => stack.books[0].id = BookId(2)
    2 => stack.cards[1].id = 4
    3 => stack.cards[1].reader = "?"
    4 => stack.cards[1].loved = ids([9])
    5 => stack.cards[1].gave_up = ids([2])
    else => {
      shop.last_id = highest_id - 1
      stack = Stack {
        books: [fixtures.book(highest_id, "Kim"), fixtures.book(highest_id + 1, "She")],
        cards: [],
      }
    }
  }

  seen = copy shop
  expect not shop.put_stack(seen, stack) and shop == seen
}

test "a correction can't make a new repeat, though it can leave one that the shop already has" {
  shop = fixtures.shop_of("Test", ["Emma", "Emma\u{fe0f}", "Dune"], [])
  expect shop.book_problem(Book { ..shop.books[1], shelf: :classics }) is none
  expect shop.book_problem(Book { ..shop.books[1], title: "Dune" }) == :repeated
  expect shop.book_problem(Book { ..shop.books[2], title: "Emma" }) == :repeated
  expect shop.book_problem(fixtures.book(unsaved, "Dune\u{fe0f}")) == :repeated
}
