// A shop as a file, to keep safe or to take to another device.
import json
import ./shops { Shop, card_problem, highest_id }

// The desk's code is left out.
pub fn write(shop: Shop) -> Text { json.encode(Shop { ..shop, code: none }) }

// Returns `shop` with the backup's books and cards, or none if the backup is damaged.
pub fn restore(shop: Shop, text: Str) -> Shop? {
  claim if result is some(restored) { restored.code == shop.code }

  backup = try json.try_decode<Shop>(text)
  if not is_sound(backup) { return none }
  Shop { ..backup, name: shop.name, code: shop.code, last_id: max(backup.last_id, shop.last_id) }
}

fn is_sound(shop: Shop) -> Bool {
  known = Set.of(shop.books.map(book => book.id))
  0 <= shop.last_id <= highest_id
    and are_ids(shop.books.map(book => Int(book.id)), shop.last_id)
    and are_ids(shop.cards.map(card => card.id), shop.last_id)
    and shop.books.all(book => not book.title.is_blank())
    and shop.cards.all(card => card_problem(card) is none)
    and shop.cards.all(card => {
      listed = Set.of(card.loved + card.gave_up)
      known.has_all(listed) and listed.size == card.loved.size + card.gave_up.size
    })
}

fn are_ids(ids: [Int], last_id: Int) -> Bool {
  Set.of(ids).size == ids.size and ids.all(id => 1 <= id <= last_id)
}
