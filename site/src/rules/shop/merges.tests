import json
import random
import ../counting/links { Links }
import ../fixtures { card, shop_of, strung_out_cards }
import ./shops { Shop }
import ./soundness { passes_inspection }

fn merge_of(gone: Int, kept: Int) -> Merge { Merge { gone: BookId(gone), kept: BookId(kept) } }

fn merged(loved: [Int], gave_up: [Int]) -> Card {
  merge_of(1, 2).applied_to(card("Ann", loved, gave_up))
}

test "the kept entry takes the other's place on a card" {
  expect merged([3, 1, 4], [5]) == card("Ann", [3, 2, 4], [5])
  expect merged([5], [3, 1, 4]) == card("Ann", [5], [3, 2, 4])
  expect merged([3], [2]) == card("Ann", [3], [2])
}

test "a card that listed both lists it once, as loved if it loved either" {
  expect merged([1, 3, 2], []) == card("Ann", [3, 2])
  expect merged([], [2, 3, 1]) == card("Ann", [], [2, 3])
  expect merged([1], [2, 3]) == card("Ann", [2], [3])
  expect merged([2], [1, 3]) == card("Ann", [2], [3])
}

test "a merge needs two of the shop's books, and the very shop that was seen" {
  seen = shop_of("Test", ["Emma", "Ema"], [card("Ann", [1]), card("Bo", [2])])
  var shop = copy seen
  for merge in [merge_of(1, 1), merge_of(1, 9), merge_of(9, 1)] {
    expect not shop.merge_books(seen, merge) and shop == seen
  }

  shop.remove_card(1)
  changed = copy shop
  expect not shop.merge_books(seen, merge_of(2, 1)) and shop == changed
  expect shop.merge_books(changed, merge_of(2, 1)) and shop.books == [seen.books[0]]
}

test "a flawed shop's books can be merged, and its flaw is left to be mended" {
  sound = shop_of("Test", ["Emma", "Ema", "Dune"], [card("Ann", [2, 3])])
  var shop = json.decode<Shop>(json.encode(sound).replace("[2,3]", "[2,9]"))
  expect shop.merge_books(copy shop, merge_of(2, 1))
  expect shop.cards == [Card { ..card("Ann", [1, 9]), id: 1 }]
}

// The readers who said that of any of these books.
fn readers(shop: Shop, books: [BookId], is_love: Bool) -> List<Text> {
  said = shop.cards.filter(it => {
    books.any(book => if is_love { it.loved.has(book) } else { it.gave_up.has(book) })
  })

  Set.of(said.map(it => it.reader)).keys()
}

test "after any merges, the links are those of a plain count of the cards as first written" {
  var rng = random.new(each(0..20))
  titles = List.filled_by(8, i => "Title {i}")

  // Most readers have several cards, so they may have each entry on a different one.
  cards = strung_out_cards(edit rng, 8).map(it => Card { ..it, reader: "No. {rng.below(25)}" })
  first = shop_of("Test", titles, cards)
  var shop = copy first, entries = Map.of(first.books, it => (it.id, List.filled(1, it.id)))
  while entries.size > 1 {
    var left = entries.keys()
    rng.shuffle(edit left)
    merge = Merge { gone: left[0], kept: left[1] }
    expect shop.merge_books(copy shop, merge) and passes_inspection(shop)
    absorbed = entries.swap_remove(merge.gone) else panic("it was just chosen")
    entries[merge.kept] += absorbed
    expect shop.books == first.books.filter(it => entries.has(it.id))

    links = Links(shop.cards, shop.books)
    for book, its_entries in entries {
      fans = readers(first, its_entries, true)
      expect readers(shop, [book], true) == fans
      expect readers(shop, [book], false).filter(it => not fans.has(it)).sorted()
        == readers(first, its_entries, false).filter(it => not fans.has(it)).sorted()

      for other, other_entries in entries {
        shared = readers(first, other_entries, true).count(it => fans.has(it))
        expect links.between(book, other)?.readers
          == if other != book and shared >= 3 { some(shared) } else { none }
      }
    }
  }
}
