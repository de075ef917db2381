// Makes a stack's lines into one card for each reader who has something new to say.
import ../shop/books { BookId }
import ../shop/regulars { Card, Taste, gather, has_given_up, has_loved, has_signed, readers_of }
import ../spelling/names { name_key }

// Someone who both loves a book and gives up on it loved it.
spec fn has_abandoned(written: [Card], reader: Text, book: BookId) -> Bool {
  has_given_up(written, reader, book) and not has_loved(written, reader, book)
}

spec fn says_it_all(box: [Card], written: [Card], reader: Text) -> Bool {
  every book: BookId {
    (has_loved(box, reader, book) or not has_loved(written, reader, book))
      and (has_given_up(box, reader, book) or not has_abandoned(written, reader, book))
  }
}

spec fn sums_up(card: Card, written: [Card]) -> Bool {
  every book: BookId {
    card.loved.has(book) == has_loved(written, name_key(card.reader), book)
      and card.gave_up.has(book) == has_abandoned(written, name_key(card.reader), book)
  }
}

spec fn have_own_readers(cards: [Card]) -> Bool {
  every later, card in cards {
    every earlier in 0..later { name_key(cards[earlier].reader) != name_key(card.reader) }
  }
}

// `written` has a card for each line. The ids of those to file run on from `last_id`.
pub fn cards_to_file(box: [Card], written: [Card], last_id: Int) -> List<Card> {
  claim every card in result {
    sums_up(card, written) and not says_it_all(box, written, name_key(card.reader))
  }

  claim every line in written {
    has_signed(result, name_key(line.reader)) or says_it_all(box, written, name_key(line.reader))
  }

  claim have_own_readers(result)

  (known, told) = (gather(box), gather(written))
  readers = readers_of(written)
  var cards = List<Card>()
  for at, reader in readers {
    invariant every card in cards {
      readers[..at].has(card.reader)
        and sums_up(card, written)
        and not says_it_all(box, written, name_key(card.reader))
    }

    invariant every name in readers[..at] {
      has_signed(cards, name_key(name)) or says_it_all(box, written, name_key(name))
    }

    invariant have_own_readers(cards)

    key = name_key(reader)
    card = card_of(told[key], reader, last_id + 1 + cards.size)
    prove sums_up(card, written)
    is_old_news = is_said(card, known.get(key) else Taste {})
    prove is_old_news == says_it_all(box, written, key)
    if not is_old_news { cards.push(card) }
  }

  cards
}

fn card_of(taste: Taste, reader: Str, id: Int) -> Card {
  claim result.reader == reader and every book: BookId {
    result.loved.has(book) == taste.loved.has(book)
      and result.gave_up.has(book) == taste.abandoned(book)
  }

  Card {
    id,
    reader,
    loved: taste.loved.keys(),
    gave_up: taste.gave_up.difference(taste.loved).keys(),
  }
}

fn is_said(card: Card, taste: Taste) -> Bool {
  card.loved.all(it => taste.loved.has(it)) and card.gave_up.all(it => taste.gave_up.has(it))
}

// The harm to rule out is a box that fills with repeats. `now` is any box that has the old cards
// and the stack's.
pub proof fn the_same_lines_are_never_filed_twice(
  box: [Card],
  written: [Card],
  now: [Card],
  last_id: Int,
  next_id: Int,
) {
  require every card in box { now.has(card) }
  require every card in cards_to_file(box, written, last_id) { now.has(card) }

  claim cards_to_file(now, written, next_id).is_empty()
}
