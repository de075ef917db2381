// All that the bookseller has entered. The changes that they can make are in this module's parts,
// and no other code can write a shop's fields.
import json { Json }
import ../spelling/letters { letters_of }
import ../spelling/names { are_alike, name_key }
import ./books { Book, BookId }
import ./merges { Merge, is_merged, stays_sound }
import ./regulars { Card, has_given_up, has_loved, has_reader, has_signed, readers_of }
import ./soundness {
  are_distinct, fits, is_sound, is_sound_card, is_sound_list, is_stocked, passes_inspection,
  reuses_no_id,
}

part shops/card_checks, shops/cards, shops/editions, shops/merging
part shops/readers, shops/stacking, shops/stock

// No book or card has this id, so it marks one that hasn't been saved yet.
pub const unsaved = 0

// This is far more than a shop can use, so only a backup that was edited by hand gets near it.
pub const highest_id = 1_000_000_000

// Within an edition, ids are never used again, so a rejection can't pass to another book.
pub type Shop {
  pub readonly name: Text,
  pub readonly books: List<Book>,
  pub readonly cards: List<Card>,
  pub readonly last_id: Int,
  pub readonly code: Text? = none,  // It unlocks the desk. Only the sample shop has none.
  replacements: Int = 0,
  covers_loss: Bool = false,  // It only means something in the sample.
}
  // Soundness isn't claimed of every Shop, since a saved one with a flaw could then not be opened.
  claim every method {
    if is_sound(old self) { is_sound(self) }
  }
  claim every method { reuses_no_id(old self, self) }
  claim every method {
    if old @is_stand_in() { @is_stand_in() or @code is not none }
  }

pub Shop is Json

pub fn Shop.new(name: Str, books: [Book], cards: [Card], code: Text? = none) -> Shop {
  claim is_sound(result)

  ids = books.map(book => Int(book.id)) + cards.map(card => card.id)
  shop = Shop { name, books, cards, last_id: ids.max() else 0, code }
  if not passes_inspection(shop) { panic("the shop isn't sound") }
  shop
}

pub fn Shop.rename(edit self, name: Str, code: Str) {
  claim @name == name and @code == code
  claim identical(self, Shop { ..old self, name: @name, code: @code })

  @name = name
  @code = code
}

pub fn Shop.book(self, id: BookId) -> Book? { @books.first_where(it => it.id == id) }
