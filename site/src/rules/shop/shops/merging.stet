// Merging two entries of one book. merges.stet says what becomes of each card.
part of shops

// Makes one book of two entries. Returns false unless this is just the shop that the bookseller saw
// when they were asked, and it has both.
pub fn Shop.merge_books(edit self, seen: Shop, merge: Merge) -> Bool {
  spec gone = merge.gone
  spec kept = merge.kept
  claim result
    == (old self == seen
      and gone != kept
      and is_stocked(gone, old @books)
      and is_stocked(kept, old @books))
  claim result or identical(self, old self)
  claim identical(self, Shop { ..old self, books: @books, cards: @cards })
  claim if result { @books == (old @books).filter(book => book.id != gone) }
  claim @cards.size == old @cards.size
  claim if result {
    every i, was in old @cards { is_merged(was, @cards[i], merge) }
  }

  // The kept book loses none of either entry's readers, and gains nobody else.
  claim if result {
    every reader: Text {
      has_loved(@cards, reader, kept)
        == (has_loved(old @cards, reader, gone) or has_loved(old @cards, reader, kept))
    }
  }

  // Nobody's word on any other book is lost or made up.
  claim every reader: Text {
    every other: BookId {
      other == gone
        or other == kept
        or (has_loved(@cards, reader, other) == has_loved(old @cards, reader, other)
          and has_given_up(@cards, reader, other) == has_given_up(old @cards, reader, other))
    }
  }

  if self != seen or merge.gone == merge.kept { return false }
  if @book(merge.gone) is none or @book(merge.kept) is none { return false }
  @cards = @cards.map(card => merge.applied_to(card))
  @books.retain(book => book.id != merge.gone)
  proof if is_sound(old self) {
    prove is_stocked(merge.kept, old @books)
    prove every book in old @books { book.id == merge.gone or is_stocked(book.id, @books) }
    prove every i, card in @cards { is_sound_card(card, @books) } by {
      stays_sound((old @cards)[i], card, merge, old @books, @books)
    }
  }

  true
}
