// Who else in the box a card's reader is, or might be.
part of shops

pub fn Shop.other_cards_by(self, card: Card) -> List<Card> {
  reader = name_key(card.reader)

  // A form with no name yet has the same empty key as an old card that's signed with an emoji.
  if reader.is_empty() { return [] }
  @cards.filter(other => other.id != card.id and name_key(other.reader) == reader)
}

// Returns the readers who might have written a card that would otherwise bring in a new one.
pub fn Shop.readers_like(self, card: Card) -> List<Text> {
  spec is_new = not has_signed(@cards, name_key(card.reader))
  claim every name in result {
    is_new and any other in @cards { other.reader == name and is_like(card, other) }
  }

  claim every other in @cards {
    if is_new and is_like(card, other) { has_reader(result, other) }
  }

  claim every later, name in result {
    every earlier in 0..later { name_key(result[earlier]) != name_key(name) }
  }

  reader = name_key(card.reader)
  if @cards.any(it => name_key(it.reader) == reader) { return [] }
  readers_of(@cards.filter(other => is_like(card, other)))
}

fn is_like(card: Card, other: Card) -> Bool {
  other.id != card.id and are_alike(card.reader, other.reader)
}
