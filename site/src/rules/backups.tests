import ../sample/sample

const empty = Shop { name: "Mine", books: [], cards: [], last_id: 0, code: "4321" }

test "a backup brings back the books and the cards, and never holds or changes the code" {
  text = write(Shop { ..sample.shop, code: "sesame" })
  expect not text.contains("sesame")
  expect restore(empty, text) == Shop { ..sample.shop, name: "Mine", code: "4321" }
}

type Damage =
  | lost_book
  | same_book_id
  | same_card_id
  | unsigned
  | listed_twice
  | low_count
  | high_count

test "a damaged backup is refused" (damage: Damage) {
  var shop = copy sample.shop
  match damage {
    :lost_book => _ = shop.books.remove(0)
    :same_book_id => shop.books.push(shop.books[0])
    :same_card_id => shop.cards.push(shop.cards[0])
    :unsigned => shop.cards[0].reader = ""
    :listed_twice => shop.cards[0].loved.push(shop.cards[0].loved[0])
    :low_count => shop.last_id -= 1
    :high_count => shop.last_id = Int.max_value()
  }

  expect restore(empty, write(shop)) is none
}
