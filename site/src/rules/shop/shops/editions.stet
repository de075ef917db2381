// One shop taking the place of another, and the sample standing in for one that can't be read.
part of shops

// Founding, restoring or erasing a shop begins a new edition, whose ids may mean other things.
pub data Edition { number: Int, is_sample: Bool }

pub fn Shop.edition(self) -> Edition { Edition { number: @replacements, is_sample: @code is none } }

// Whether this is the sample, in the place of a saved shop that couldn't be read.
pub fn Shop.is_stand_in(self) -> Bool { @covers_loss and @code is none }

pub fn Shop.note_loss(edit self) {
  claim @is_stand_in() == (@code is none)
  claim identical(self, Shop { ..old self, covers_loss: @covers_loss })

  @covers_loss = @code is none
}

// Returns a new shop with no cards, to take this one's place.
pub fn Shop.founded(self, name: Str, code: Str, keeps_books: Bool) -> Shop {
  claim if is_sound(self) { is_sound(result) }
  claim reuses_no_id(self, result) and result.cards.is_empty() and result.code == code
  claim if keeps_books { result.books == @books } else { result.books.is_empty() }

  Shop { ..self, name, books: if keeps_books { @books } else { [] }, cards: [], code }
}

pub fn Shop.without_code(self) -> Shop { Shop { ..self, code: none } }

pub fn Shop.with_contents_of(self, other: Shop) -> Shop {
  claim if is_sound(self) and is_sound(other) { is_sound(result) }

  Shop { ..other, name: @name, code: @code, last_id: max(@last_id, other.last_id) }
}

// Returns `next` as a new edition, or none unless this is just the shop that the bookseller saw
// when they agreed to lose it.
pub fn Shop.replaced(self, seen: Shop, next: Shop) -> Shop? {
  claim (result is none) == (self != seen)
  claim if result is some(shop) {
    shop.edition().number > @edition().number
      and shop == Shop { ..next, replacements: shop.replacements, covers_loss: shop.covers_loss }
  }

  // Erasing a stand-in leaves a stand-in, and only a shop with a code ends that.
  claim if result is some(shop) { shop.is_stand_in() == (@is_stand_in() and next.code is none) }

  claim if result is some(shop) and is_sound(next) { is_sound(shop) }

  if self != seen { return none }
  covers_loss = @is_stand_in() and next.code is none
  Shop { ..next, replacements: @replacements + 1, covers_loss }
}
