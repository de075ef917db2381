// A shop as a file, to keep safe or to take to another device.
import json
import ./shops { Shop }
import ./soundness { is_sound, passes_inspection }

pub fn write(shop: Shop) -> Text {
  claim json.try_decode<Shop>(result) is some(backup) and backup.code is none

  json.encode(shop.without_code())
}

// Returns `shop` with the backup's books and cards, or none if the backup is damaged.
pub fn restore(shop: Shop, text: Str) -> Shop? {
  claim if result is some(restored) { restored.code == shop.code }
  claim if result is some(restored) { restored.last_id >= shop.last_id }
  claim if result is some(restored) and is_sound(shop) { is_sound(restored) }

  backup = try json.try_decode<Shop>(text)
  if not passes_inspection(backup) { return none }
  shop.with_contents_of(backup)
}

pub proof fn a_sound_shop_is_restored_whole(shop: Shop, desk: Shop) {
  require is_sound(shop)

  claim restore(desk, write(shop)) is some(restored)
    and restored.books == shop.books
    and restored.cards == shop.cards
    and restored.last_id >= shop.last_id
}
