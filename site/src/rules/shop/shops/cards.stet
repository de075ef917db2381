// Filing, correcting and removing one card.
part of shops

// Replaces the card that has the same id, or else adds this one. Returns false if it has a problem,
// which the form looks for too, but its tab may have missed another's change. It also does if the
// card might be another reader's, unless the bookseller has `ruled_out` each such reader.
pub fn Shop.put_card(edit self, written: Card, ruled_out: [Text] = []) -> Bool {
  claim result
    == (old @problem_filing(written) is none
      and every name in old @readers_like(written) { ruled_out.has(name) })
  claim result or self == old self
  claim @books == old @books
  claim every other in old @cards { other.id == written.id or @cards.has(other) }
  claim if result {
    any card in @cards { says_the_same(card, written, @books) }
  }

  // A correction takes the old card's place, so what was struck out no longer counts.
  claim if result and (old @cards).any(it => it.id == written.id) {
    @cards.size == old @cards.size and any card in @cards {
      card.id == written.id and says_the_same(card, written, @books)
    }
  }

  // Nobody comes to count twice by signing in another way.
  claim if is_sound(old self) { adds_no_like_reader(old @cards, @cards, ruled_out) }

  if @problem_filing(written) is not none { return false }
  if not @readers_like(written).all(name => ruled_out.has(name)) { return false }
  card = @tidied(written)
  if @cards.find_where(it => it.id == card.id) is some(at) {
    @cards[at] = card
  } else {
    @last_id += 1
    @cards.push(Card { ..card, id: @last_id })
  }

  true
}

spec fn adds_no_like_reader(was: [Card], now: [Card], ruled_out: [Text]) -> Bool {
  every card in now {
    has_signed(was, name_key(card.reader)) or every other in now {
      other.id == card.id
        or not are_alike(card.reader, other.reader)
        or has_reader(ruled_out, other)
    }
  }
}

spec fn says_the_same(filed: Card, written: Card, stock: [Book]) -> Bool {
  filed.reader == written.reader and every book in stock {
    filed.loved.has(book.id) == written.loved.has(book.id)
      and filed.gave_up.has(book.id) == written.gave_up.has(book.id)
  }
}

pub fn Shop.remove_card(edit self, id: Int) {
  claim every card in old @cards { @cards.has(card) == (card.id != id) }
  claim @books == old @books

  @cards.retain(card => card.id != id)
}
