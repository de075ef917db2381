// Turns a box of cards into one taste for each reader. Everything else counts readers and never
// cards, which is how duplicate cards come to count once.
import json { Json }
import ../spelling/names { name_key }
import ./books { BookId }

pub data Card is Json { key id: Int, reader: Text, loved: List<BookId>, gave_up: List<BookId> }

// All that one reader has said, on any of their cards.
pub data Taste { loved: Set<BookId> = Set(), gave_up: Set<BookId> = Set() }

// Someone who gave up on a book, and on another card loved it, got through it in the end.
pub fn Taste.abandoned(self, book: BookId) -> Bool { @gave_up.has(book) and not @loved.has(book) }

pub spec fn has_signed(cards: [Card], reader: Text) -> Bool {
  any card in cards { name_key(card.reader) == reader }
}

pub spec fn has_loved(cards: [Card], reader: Text, book: BookId) -> Bool {
  any card in cards { name_key(card.reader) == reader and card.loved.has(book) }
}

pub spec fn has_given_up(cards: [Card], reader: Text, book: BookId) -> Bool {
  any card in cards { name_key(card.reader) == reader and card.gave_up.has(book) }
}

// Returns each reader's taste, under the key of their name. The claims only ask whether some card
// says a thing, so it can't matter how many do, or in what order.
pub fn gather(cards: [Card]) -> Map<Text, Taste> {
  claim every reader: Text { result.has(reader) == has_signed(cards, reader) }
  claim every reader, taste in result {
    every book: BookId {
      taste.loved.has(book) == has_loved(cards, reader, book)
        and taste.gave_up.has(book) == has_given_up(cards, reader, book)
    }
  }

  var regulars = Map<Text, Taste>()
  for card in cards {
    edit taste = regulars.get_or_insert(name_key(card.reader), Taste {})
    taste.loved.extend(card.loved)
    taste.gave_up.extend(card.gave_up)
  }

  regulars
}

pub spec fn has_reader(names: [Text], card: Card) -> Bool {
  any name in names { name_key(name) == name_key(card.reader) }
}

// Returns each reader's name, as it is on the first of their cards.
pub fn readers_of(cards: [Card]) -> List<Text> {
  claim every card in cards { has_reader(result, card) }
  claim every later, name in result {
    (any card in cards { card.reader == name })
      and every earlier in 0..later { name_key(result[earlier]) != name_key(name) }
  }

  var names = Map<Text, Text>()
  for at, card in cards {
    invariant every seen in cards[..at] { names.has(name_key(seen.reader)) }
    invariant every key, name in names {
      name_key(name) == key and any it in cards { it.reader == name }
    }

    _ = names.get_or_insert(name_key(card.reader), card.reader)
  }

  names.values()
}
