import ../../sample/sample
import ../fixtures { Damage, FewBooks, Loose, spoil }
import ./books { BookId }
import ./regulars { Card }
import ./shops { unsaved }

const empty = Shop("Mine", [], [], code: "4321")

test "a backup brings back the books and the cards, and never holds or changes the code" {
  (stock, cards) = (sample.shop.books, sample.shop.cards)
  text = write(Shop("Theirs", stock, cards, code: "sesame"))
  expect not text.contains("sesame")
  expect restore(empty, text) == Shop("Mine", stock, cards, code: "4321")
}

test "a damaged backup is refused" (damage: Damage) {
  var shop = json.decode<Loose>(write(sample.shop))
  expect restore(empty, json.encode(shop)) is not none
  spoil(edit shop, damage)
  expect restore(empty, json.encode(shop)) is none
}

test "an id isn't used again after an older backup is restored" {
  var shop = copy sample.shop
  first = shop.put_book(fixtures.book(unsaved, "Typo"))
  shop = restore(shop, write(sample.shop)) else panic("the sample is sound")
  expect shop.put_book(fixtures.book(unsaved, "Another")) is some(second) and first != second
}

test "a shop that has used its last id can still be backed up, whatever is tried on it" {
  var shop =
    restore(empty, `{"name":"","books":[],"cards":[],"last_id":999999999}`) else panic("it's sound")
  for title in ["Emma", "Dune"] { _ = shop.put_book(fixtures.book(unsaved, title)) }

  expect not shop.put_card(fixtures.card("Ann", [1_000_000_000]))
  expect shop.books.size == 1 and restore(empty, write(shop)) == shop
}

// The ids may be of things that aren't there, as they can be in a tab that has missed a change.
type Change =
  | put_book(id: FewBooks, title: Text)
  | remove_book(id: FewBooks)
  | put_card(id: FewBooks, reader: Text, loved: [FewBooks; 3], gave_up: FewBooks)
  | remove_card(id: FewBooks)
  | found(keeps_books: Bool)

test "after any changes, a shop comes back whole from its backup" (changes: List<Change>) {
  var shop = fixtures.shop_of("Mine", ["Emma", "Dune"], [], code: "4321")
  for change in changes {
    match change {
      :put_book(id, title) => _ = shop.put_book(fixtures.book(id, title))
      :remove_book(id) => shop.remove_book(BookId(id))
      :put_card(id, reader, loved, gave_up) => {
        card = fixtures.card(reader, loved.map(it => Int(it)), [gave_up])
        _ = shop.put_card(Card { ..card, id })
      }
      :remove_card(id) => shop.remove_card(id)
      :found(keeps_books) => shop = shop.founded("Mine", "4321", keeps_books)
    }

    expect restore(empty, write(shop)) == shop
  }
}

test "an earlier version's backup is restored though a card was signed with just an emoji" {
  reader = each("\u{2764}\u{fe0f}", "\u{3164}")
  cards = [Card { ..fixtures.card(reader, [1]), id: 2 }]
  text = json.encode(Loose { name: "Old", books: [fixtures.book(1, "Emma")], cards, last_id: 2 })
  shop = restore(empty, text) else panic("it was sound when it was made")
  expect shop.cards == cards

  // No new card can have such a name, and a blank form isn't taken for that reader's.
  expect shop.problem_filing(fixtures.card(reader, [1])) == :unsigned
  expect shop.other_cards_by(fixtures.card("", [])) == []
}
