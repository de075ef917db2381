// What one customer has told the page.
import json { Json }
import ../shop/books { Book, BookId, BookKey }
import ../shop/merges { Merge }

// An entry is rejected as this book, which may be what it or another entry once was.
pub data Reason is Json { entry: BookId, book: BookKey }

pub type Visit {
  pub readonly trail: List<BookId> = [],
  pub readonly rejected: List<BookId> = [],
  pub readonly familiar: BookId? = none,  // Where their stepping stones start.
  pub readonly daunting: BookId? = none,  // Where those lead.
  reasons: List<Reason> = [],
}
  // allow(slow-guard): each book in these lists took a click, so they stay short.
  claim every book in @rejected {
    not @trail.has(book) and @familiar != book and @daunting != book
  }
  // allow(slow-guard): the trail stays short.
  claim every later, book in @trail {
    every earlier in 0..later { @trail[earlier] != book }
  }

pub Visit is Json

pub fn Visit.new() -> Visit { Visit {} }

pub type Move =
  | start(BookId)
  | walk(from: BookId, to: BookId)
  | go_back(BookId)
  | clear_trail
  | reject(BookId)
  | reconsider(BookId)
  | set_familiar(BookId)
  | set_daunting(BookId)

// Whether a book with this title and author is rejected, whatever its id.
spec fn Visit.refuses(self, book: BookKey) -> Bool {
  any reason in @reasons { reason.book == book }
}

spec fn Visit.has_reason_for(self, entry: BookId) -> Bool {
  any reason in @reasons { reason.entry == entry }
}

// Whether the entry is rejected as that book.
spec fn Visit.holds(self, entry: BookId, book: BookKey) -> Bool {
  @reasons.has(Reason { entry, book })
}

// Whether bringing `chosen` back does so for `entry` too, which is only rejected as the same book.
spec fn Visit.frees(self, chosen: BookId, entry: BookId) -> Bool {
  entry == chosen
    or (@has_reason_for(entry)
      and every reason in @reasons { reason.entry != entry or @holds(chosen, reason.book) })
}

// Notes the title and author of each entry that's newly rejected, and rejects every entry that has
// a title and author that were noted.
pub fn Visit.recognize(edit self, stock: [Book]) {
  claim every id in old @rejected { @rejected.has(id) }
  claim every reason in old @reasons { @reasons.has(reason) }
  claim every book in stock {
    if (old @rejected).has(book.id) { @has_reason_for(book.id) }
  }

  claim every book in stock {
    if @refuses(book.key()) { @rejected.has(book.id) and @holds(book.id, book.key()) }
  }

  // What's noted of an entry is the title and author that it has.
  claim every reason in @reasons {
    (old @reasons).has(reason)
      or any book in stock { book.id == reason.entry and book.key() == reason.book }
  }

  // With another title or author, it's another book.
  claim every id in @rejected {
    (old @rejected).has(id) or any book in stock { book.id == id and @refuses(book.key()) }
  }

  for book in stock {
    if @rejected.has(book.id) and not @reasons.any(it => it.entry == book.id) {
      @reasons.push(Reason { entry: book.id, book: book.key() })
    }
  }

  if @reasons.is_empty() { return }
  for book in stock {
    key = book.key()
    if @reasons.any(it => it.book == key) { @reject_as(book.id, key) }
  }
}

// The visit as it stands in a shop that has these books, which the desk may have entered again.
pub fn Visit.among(self, stock: [Book]) -> Visit {
  claim every id in @rejected { result.rejected.has(id) }
  claim every book in stock {
    if book.key() returns key and @refuses(key) { result.rejected.has(book.id) }
  }

  var visit = copy self
  visit.recognize(stock)
  visit
}

pub fn Visit.make_among(edit self, stock: [Book], move: Move) {
  // A book is rejected by its title and author too, until something is brought back.
  claim every book in stock {
    if move == :reject(book.id) and not (old self).has_reason_for(book.id) {
      any it in stock { it.id == book.id and @refuses(it.key()) }
    }
  }

  claim if move is not :reconsider(_) {
    (every id in old @rejected { @rejected.has(id) })
      and every reason in old @reasons { @refuses(reason.book) }
  }

  @recognize(stock)
  @make(move)
  @recognize(stock)
}

// A book that was rejected mustn't come back under its other title. `stock` has both entries.
pub fn Visit.follow_merge(edit self, stock: [Book], merge: Merge) {
  claim every id in old @rejected { @rejected.has(id) }
  claim if @rejected.has(merge.gone) { @rejected.has(merge.kept) }

  @recognize(stock)
  if not @rejected.has(merge.gone) { return }
  @make_among(stock, :reject(merge.kept))
  for reason in @reasons.filter(it => it.entry == merge.gone) {
    @reject_as(merge.kept, reason.book)
  }
}

fn Visit.make(edit self, move: Move) {
  // A rejection lasts until the customer takes that very book back, under any of its entries.
  claim every book: BookId {
    is_freed = move is :reconsider(chosen) and (old self).frees(chosen, book)
    @rejected.has(book) == (move == :reject(book) or ((old @rejected).has(book) and not is_freed))
  }

  claim every reason: Reason {
    is_ended = move is :reconsider(chosen) and (old self).holds(chosen, reason.book)
    @reasons.has(reason) == ((old @reasons).has(reason) and not is_ended)
  }

  // Any book that isn't rejected can be chosen, and a step keeps the whole trail that led to it.
  claim match move {
    :start(book) => @rejected.has(book) or (@trail == [book] and @familiar == book)
    :set_familiar(book) => @rejected.has(book) or @familiar == book
    :set_daunting(book) => @rejected.has(book) or @daunting == book
    :walk(from, to) if (old @trail).last() == from and not (old @trail).has(to) =>
      @rejected.has(to) or @trail == old @trail + [to]
    else => true
  }

  match move {
    :start(book) | :set_familiar(book) | :set_daunting(book) if @rejected.has(book) => {}
    :start(book) => {
      @trail = [book]
      @familiar = book
    }
    :walk(from, to) => @walk(from, to)
    :go_back(book) => if @trail.find(book) is some(at) { @trail.truncate(at + 1) }
    :clear_trail => @trail = []
    :reject(book) => @reject(book)
    :reconsider(book) => @reconsider(book)
    :set_familiar(book) => @familiar = book
    :set_daunting(book) => @daunting = book
  }
}

// The saved trail can go on past `from` if a link has been lost since, and that part is dropped.
fn Visit.walk(edit self, from: BookId, to: BookId) {
  at = @trail.find(from) else return
  if @rejected.has(to) or @trail[..at + 1].has(to) { return }
  @trail.truncate(at + 1)
  @trail.push(to)
}

// A trail can't pass through a rejected book, so it ends just before one.
fn Visit.reject(edit self, book: BookId) {
  if @rejected.has(book) { return }
  if @trail.find(book) is some(at) { @trail.truncate(at) }
  if @familiar == book { @familiar = none }
  if @daunting == book { @daunting = none }
  @rejected.push(book)
}

fn Visit.reject_as(edit self, entry: BookId, book: BookKey) {
  @reject(entry)
  if not @reasons.has(Reason { entry, book }) { @reasons.push(Reason { entry, book }) }
}

fn Visit.reconsider(edit self, chosen: BookId) {
  ended = @reasons.filter(it => @reasons.has(Reason { entry: chosen, book: it.book }))
  left = @reasons.filter(it => not ended.has(it))
  @rejected.retain(id => {
    id != chosen and (left.any(it => it.entry == id) or not ended.any(it => it.entry == id))
  })

  @reasons = left
}
