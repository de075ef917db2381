// The books that a customer has said aren't for them.
//
// The customer rejects an entry, but the desk can correct that, or take it out and enter the book
// again under another id. So a rejection notes the entry's title and author, and any entry that has
// a noted title and author is rejected too.
import ../shop/books { Book, BookId, BookKey }
import ../shop/merges { Merge }
import ../shop/soundness { is_stocked }

part proofs/rejections

// Each rejected entry, oldest first, with the books that it's rejected as. That's usually one, but
// a merge or a correction can make it several, and an earlier version noted none.
pub data Rejections { by_entry: Map<BookId, Set<BookKey>> = Map() }

pub fn Rejections.has(self, entry: BookId) -> Bool { @by_entry.has(entry) }

pub fn Rejections.entries(self) -> List<BookId> {
  claim every entry: BookId { result.has(entry) == @has(entry) }

  @by_entry.keys()
}

// Returns the rejections as they stand in a shop that has these books.
pub fn Rejections.in_shop(self, stock: [Book]) -> Rejections {
  claim result.keeps(self) and result.is_up_to_date(stock)

  // What's noted of an entry is the title and author that it has.
  claim every entry: BookId {
    every key: BookKey {
      if result.has_entry_as(entry, key) and not @has_entry_as(entry, key) {
        is_entry_of(stock, entry, key)
      }
    }
  }

  // With another title or author, it's another book.
  claim every entry: BookId {
    if result.has(entry) and not @has(entry) {
      any key: BookKey { is_entry_of(stock, entry, key) and result.has_book(key) }
    }
  }

  // A book only comes to be noted through a rejected entry that had no note.
  claim every key: BookKey {
    if result.has_book(key) and not @has_book(key) {
      any book in stock {
        @has(book.id) and not @has_note_on(book.id) and result.has_entry_as(book.id, key)
      }
    }
  }

  @noting_books(stock).spread_over(stock)
}

// Notes the book of each entry that has no note yet. A title that's given later isn't noted, since
// the customer didn't reject that.
fn Rejections.noting_books(self, stock: [Book]) -> Rejections {
  claim result.keeps(self) and every entry: BookId { result.has(entry) == @has(entry) }
  claim every book in stock {
    if @has(book.id) { result.has_note_on(book.id) }
  }

  claim every entry: BookId {
    every key: BookKey {
      if result.has_entry_as(entry, key) and not @has_entry_as(entry, key) {
        is_entry_of(stock, entry, key) and not @has_note_on(entry)
      }
    }
  }

  var noted = copy self
  for book in stock {
    if edit noted.by_entry.get(book.id) is some(books) and books.is_empty() {
      books.add(book.key())
    }
  }

  noted
}

// Rejects every entry of a book that's been noted.
fn Rejections.spread_over(self, stock: [Book]) -> Rejections {
  claim every entry: BookId {
    every key: BookKey {
      result.has_entry_as(entry, key)
        == (@has_entry_as(entry, key) or (@has_book(key) and is_entry_of(stock, entry, key)))
    }
  }

  claim every entry: BookId {
    result.has(entry) == (@has(entry) or result.has_note_on(entry))
  }

  // Most customers have rejected nothing, and this saves working out every book's key.
  if @by_entry.all((_, books) => books.is_empty()) { return self }
  var spread = copy self
  for book in stock {
    key = book.key()
    if @by_entry.any((_, books) => books.has(key)) {
      spread.by_entry.get_or_insert(book.id, Set()).add(key)
    }
  }

  spread
}

// Rejects the entry, and with it any other entry of the same book.
pub fn Rejections.adding(self, chosen: BookId, stock: [Book]) -> Rejections {
  claim result.keeps(self) and result.has(chosen)
  claim if is_stocked(chosen, stock) and not @has_note_on(chosen) {
    result.has_as_book_of(stock, chosen, chosen)
  }

  claim every entry: BookId {
    if @is_up_to_date(stock) and result.has(entry) and not @has(entry) {
      entry == chosen or result.has_as_book_of(stock, chosen, entry)
    }
  }

  var added = copy self
  _ = added.by_entry.get_or_insert(chosen, Set())
  current = added.in_shop(stock)  // This notes which book it is, and finds any other entries.
  prove every key: BookKey { added.has_book(key) == @has_book(key) }
  prove every key: BookKey {
    if @is_up_to_date(stock) and current.has_book(key) {
      @has_book(key) or current.has_entry_as(chosen, key)
    }
  }

  current
}

// Brings back the entry, and every book that it's rejected as. An entry that's also rejected as
// some other book stays rejected, as that one.
pub fn Rejections.without(self, chosen: BookId) -> Rejections {
  claim every entry: BookId {
    result.has(entry) == (@has(entry) and not @goes_with(entry, chosen))
  }

  claim every entry: BookId {
    every book: BookKey {
      result.has_entry_as(entry, book)
        == (@has_entry_as(entry, book) and not @has_entry_as(chosen, book))
    }
  }

  forgiven = @by_entry.get(chosen) else return self
  var kept = Rejections {}
  for entry, books in @by_entry {
    invariant every it: BookId {
      kept.has(it) == (@has(it) and not _rest.has(it) and not @goes_with(it, chosen))
    }

    invariant every it, noted in kept.by_entry {
      every book: BookKey {
        noted.has(book) == (@has_entry_as(it, book) and not forgiven.has(book))
      }
    }

    left = books.difference(forgiven)
    is_same_book = books.size > 0 and left.size == 0
    if entry == chosen or is_same_book { continue }
    kept.by_entry[entry] = left
  }

  kept
}

// A book that was rejected mustn't come back under its other title. `stock` has both entries.
pub fn Rejections.after_merge(self, stock: [Book], merge: Merge) -> Rejections {
  claim result.keeps(self)
  claim if result.has(merge.gone) { result.has(merge.kept) }

  current = @in_shop(stock)
  if not current.has(merge.gone) { return current }
  var merged = current.adding(merge.kept, stock)
  inherited = copy merged.by_entry[merge.gone]
  merged.by_entry[merge.kept].extend(inherited.keys())
  merged
}
