// A shop as a file, to keep safe or to take to another device.
import json
import ./shops { Shop }

// The desk's code is left out.
pub fn write(take shop: Shop) -> Text {
  shop.code = none
  json.encode(shop)
}

// Returns `shop` with the backup's books and cards, or none if the backup is damaged.
pub fn restore(shop: Shop, text: Str) -> Shop? {
  claim if result is some(restored) { restored.code == shop.code }

  backup = try json.try_decode<Shop>(text)
  if not backup.passes_inspection() { return none }
  shop.with_contents_of(backup)
}
