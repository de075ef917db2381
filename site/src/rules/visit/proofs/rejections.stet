// The terms that the claims about rejections are stated in.
part of rejections

pub spec fn Rejections.has_entry_as(self, entry: BookId, book: BookKey) -> Bool {
  @by_entry.get(entry) is some(noted) and noted.has(book)
}

pub spec fn Rejections.has_book(self, book: BookKey) -> Bool {
  any entry: BookId { @has_entry_as(entry, book) }
}

pub spec fn Rejections.has_note_on(self, entry: BookId) -> Bool {
  any book: BookKey { @has_entry_as(entry, book) }
}

// Whether no entry has been brought back since `earlier`, and no book forgotten.
pub spec fn Rejections.keeps(self, earlier: Rejections) -> Bool {
  every entry: BookId {
    (@has(entry) or not earlier.has(entry)) and every book: BookKey {
      @has_entry_as(entry, book) or not earlier.has_entry_as(entry, book)
    }
  }
}

// Whether the entry is rejected only as books that `chosen` is, so that they come back together.
pub spec fn Rejections.goes_with(self, entry: BookId, chosen: BookId) -> Bool {
  entry == chosen
    or (@has_note_on(entry) and every book: BookKey {
      if @has_entry_as(entry, book) { @has_entry_as(chosen, book) }
    })
}

pub spec fn is_entry_of(stock: [Book], entry: BookId, key: BookKey) -> Bool {
  any book in stock { book.id == entry and book.key() == key }
}

// Whether `chosen` is rejected as the book that the shop has under `entry`.
pub spec fn Rejections.has_as_book_of(self, stock: [Book], chosen: BookId, entry: BookId) -> Bool {
  any key: BookKey {
    is_entry_of(stock, entry, key) and @has_entry_as(chosen, key)
  }
}

// Whether every rejected entry in the shop has a note, and every entry of a noted book is rejected.
pub spec fn Rejections.is_up_to_date(self, stock: [Book]) -> Bool {
  (every book in stock {
    if @has(book.id) { @has_note_on(book.id) }
  })
    and every entry: BookId {
      every key: BookKey {
        if @has_book(key) and is_entry_of(stock, entry, key) { @has_entry_as(entry, key) }
      }
    }
}
