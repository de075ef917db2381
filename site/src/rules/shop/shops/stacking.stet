// Filing a whole stack, and taking it back.
part of shops

// Books and cards to add together. Their ids run on from the shop's last, the books' first.
pub data Stack { books: List<Book>, cards: List<Card> }

pub fn Shop.has_room_for(self, stack: Stack) -> Bool {
  @last_id <= highest_id - stack.books.size - stack.cards.size
}

// Adds all of the stack or none of it. Returns false unless this is just the shop that was seen in
// its preview, since who's new and which books are the same was decided there.
pub fn Shop.put_stack(edit self, seen: Shop, stack: Stack) -> Bool {
  claim result == (old self == seen and fits(stack, old self))
  claim result or identical(self, old self)
  claim if result {
    @books == old @books + stack.books and @cards == old @cards + stack.cards
  }

  claim identical(self, Shop { ..old self, books: @books, cards: @cards, last_id: @last_id })

  if self != seen or not fits(stack, self) { return false }
  @books += stack.books
  @cards += stack.cards
  @last_id += stack.books.size + stack.cards.size
  true
}

// The shop just before a stack was filed, and just after.
pub data Filing { before: Shop, after: Shop }

// Returns the shop without that stack, or none if it has changed since. The stack's ids stay used,
// since a customer may have rejected one of its books.
pub fn Shop.taken_back(self, filing: Filing) -> Shop? {
  claim (result is none) == (self != filing.after)
  claim if result is some(shop) {
    shop.last_id >= @last_id
      and shop == Shop {
        ..self,
        books: filing.before.books,
        cards: filing.before.cards,
        last_id: shop.last_id,
      }
  }

  claim if result is some(shop) and is_sound(self) and is_sound(filing.before) { is_sound(shop) }

  if self != filing.after { return none }
  was = filing.before
  Shop { ..self, books: was.books, cards: was.cards, last_id: max(@last_id, was.last_id) }
}
