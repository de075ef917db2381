// What has to be true of a shop, and the test of it for one that comes from outside.
import ../spelling/names { name_key }
import ./books { Book, BookId }
import ./regulars { Card }
import ./shops { Shop, Stack, highest_id, is_fit_to_keep, once_passed_for_a_name }

pub spec fn is_sound(shop: Shop) -> Bool {
  0 <= shop.last_id <= highest_id
    and are_sound_books(shop.books, shop.last_id)
    and have_own_ids(shop.cards, shop.last_id)
    and every card in shop.cards { is_sound_card(card, shop.books) }
}

pub spec fn are_sound_books(stock: [Book], last_id: Int) -> Bool {
  every later, book in stock {
    1 <= Int(book.id) <= last_id
      and not book.title.is_blank()
      and every earlier in 0..later { stock[earlier].id != book.id }
  }
}

pub spec fn have_own_ids(cards: [Card], last_id: Int) -> Bool {
  every later, card in cards {
    1 <= card.id <= last_id and every earlier in 0..later { cards[earlier].id != card.id }
  }
}

pub spec fn is_sound_card(card: Card, stock: [Book]) -> Bool {
  opaque  // Most proofs only pass this along, and are slowed by looking into names.

  (not name_key(card.reader).is_empty() or once_passed_for_a_name(card.reader))
    and not (card.loved.is_empty() and card.gave_up.is_empty())
    and (every book in card.loved { not card.gave_up.has(book) })
    and is_sound_list(card.loved, stock)
    and is_sound_list(card.gave_up, stock)
}

// It has only the shop's books, and none of them twice.
pub spec fn is_sound_list(listed: [BookId], stock: [Book]) -> Bool {
  every later, id in listed {
    is_stocked(id, stock) and every earlier in 0..later { listed[earlier] != id }
  }
}

pub spec fn is_stocked(id: BookId, stock: [Book]) -> Bool {
  any book in stock { book.id == id }
}

// Whatever is new has an id above all that were given out before, and that mark never goes down.
pub spec fn reuses_no_id(was: Shop, now: Shop) -> Bool {
  now.last_id >= was.last_id
    and (every book in now.books { Int(book.id) > was.last_id or is_stocked(book.id, was.books) })
    and every card in now.cards {
      card.id > was.last_id or any it in was.cards { it.id == card.id }
    }
}

pub fn passes_inspection(shop: Shop) -> Bool {
  claim result == is_sound(shop)

  known = Set.of(shop.books.map(book => book.id))
  prove every id: BookId { known.has(id) == is_stocked(id, shop.books) }

  0 <= shop.last_id <= highest_id
    and inspect_books(shop.books, shop.last_id)
    and inspect_ids(shop.cards, shop.last_id)
    and shop.cards.all(card => is_fit_to_keep(card, known))
}

// Whether the stack would keep a sound shop sound. It doesn't look for flaws that the shop already
// has, which don't stop a card being filed by hand either.
pub fn fits(stack: Stack, shop: Shop) -> Bool {
  if not shop.has_room_for(stack) { return false }
  known = Set.of((shop.books + stack.books).map(book => book.id))
  (every i, book in stack.books {
    Int(book.id) == shop.last_id + 1 + i and not book.title.is_blank()
  })
    and every i, card in stack.cards {
      card.id == shop.last_id + stack.books.size + 1 + i and is_fit_to_keep(card, known)
    }
}

pub fn flawed_cards(shop: Shop) -> List<Card> {
  known = Set.of(shop.books.map(book => book.id))
  shop.cards.filter(card => not is_fit_to_keep(card, known))
}

fn inspect_books(stock: [Book], last_id: Int) -> Bool {
  claim result == are_sound_books(stock, last_id)

  are_distinct(stock.map(book => book.id))
    and stock.all(book => 1 <= Int(book.id) <= last_id and not book.title.is_blank())
}

fn inspect_ids(cards: [Card], last_id: Int) -> Bool {
  claim result == have_own_ids(cards, last_id)

  are_distinct(cards.map(card => card.id)) and cards.all(card => 1 <= card.id <= last_id)
}

pub fn are_distinct<T: Key + Copy>(items: [T]) -> Bool {
  claim result == every later, item in items {
    every earlier in 0..later { items[earlier] != item }
  }

  var seen = Set<T>()
  for item in items {
    if not seen.add(item) { return false }
  }

  true
}
