// What one customer has told the page.
import json { Json }
import ../shop/books { Book, BookId, BookKey }
import ../shop/merges { Merge }
import ../shop/soundness { are_distinct, is_stocked }
import ./rejections { Rejections }

part saved_visits

pub type Visit {
  pub readonly trail: List<BookId> = [],
  pub readonly rejected: Rejections = Rejections {},
  pub readonly familiar: BookId? = none,  // Where their stepping stones start.
  pub readonly daunting: BookId? = none,  // Where those lead.
}
  claim every book, _ in @rejected.by_entry {
    not @trail.has(book) and @familiar != book and @daunting != book
  }
  claim every later, book in @trail {
    every earlier in 0..later { @trail[earlier] != book }
  }

pub fn Visit.new() -> Visit { Visit {} }

pub type Move =
  | start(BookId)
  | walk(from: BookId, to: BookId)
  | go_back(BookId)
  | clear_trail
  | reject(BookId)
  | reconsider(BookId)
  | set_familiar(BookId)
  | set_daunting(BookId)

// Returns the visit as the customer sees it in a shop that has these books. The desk may have
// entered a rejected one again since the visit was saved.
pub fn Visit.in_shop(self, stock: [Book]) -> Visit {
  claim result.rejected == @rejected.in_shop(stock) and result.rejected.keeps(@rejected)
  claim every book in stock {
    if book.key() returns key and @rejected.has_book(key) { result.rejected.has(book.id) }
  }

  // The trail only ends early at a book that's rejected.
  claim result.trail.is_prefix_of(@trail)
  claim if @trail.get(result.trail.size) is some(next) { result.rejected.has(next) }

  @heeding(@rejected.in_shop(stock))
}

pub fn Visit.make(edit self, stock: [Book], move: Move) {
  spec seen = (old self).in_shop(stock)

  // A rejection lasts until the customer brings that book back, and that leaves the others
  // rejected.
  claim match move {
    :reconsider(chosen) => every entry: BookId {
      @rejected.has(entry)
        == (seen.rejected.has(entry) and not seen.rejected.goes_with(entry, chosen))
    }
    else => @rejected.keeps(seen.rejected) and @rejected.keeps(old @rejected)
  }

  claim match move {
    :reject(chosen) => @rejected.has(chosen)
    :reconsider(chosen) => every entry: BookId {
      every book: BookKey {
        @rejected.has_entry_as(entry, book)
          == (seen.rejected.has_entry_as(entry, book)
            and not seen.rejected.has_entry_as(chosen, book))
      }
    }
    else => @rejected == seen.rejected
  }

  // A book is rejected by its title and author too, and only other entries of that book go with it.
  claim if move is :reject(chosen) and is_stocked(chosen, stock) {
    (old @rejected).has_note_on(chosen) or @rejected.has_as_book_of(stock, chosen, chosen)
  }

  claim every entry: BookId {
    if move is :reject(chosen) and @rejected.has(entry) and not seen.rejected.has(entry) {
      entry == chosen or @rejected.has_as_book_of(stock, chosen, entry)
    }
  }

  // Any book that isn't rejected can be chosen, and a step keeps the whole trail that led to it.
  claim match move {
    :start(book) => @rejected.has(book) or (@trail == [book] and @familiar == book)
    :set_familiar(book) => @rejected.has(book) or @familiar == book
    :set_daunting(book) => @rejected.has(book) or @daunting == book
    :walk(from, to) if seen.trail.last() == from and not seen.trail.has(to) =>
      @rejected.has(to) or @trail == seen.trail + [to]
    else => true
  }

  // The customer chose from what they saw, which may have more rejected than what was saved.
  self = @in_shop(stock)
  match move {
    :start(book) | :set_familiar(book) | :set_daunting(book) if @rejected.has(book) => {}
    :start(book) => {
      @trail = [book]
      @familiar = book
    }
    :walk(from, to) => @walk(from, to)
    :go_back(book) => if @trail.find(book) is some(at) { @trail.truncate(at + 1) }
    :clear_trail => @trail = []
    :reject(book) => self = @heeding(@rejected.adding(book, stock))
    :reconsider(book) => @rejected = @rejected.without(book)
    :set_familiar(book) => @familiar = book
    :set_daunting(book) => @daunting = book
  }
}

// `stock` has both entries.
pub fn Visit.follow_merge(edit self, stock: [Book], merge: Merge) {
  claim @rejected.keeps(old @rejected)
  claim if @rejected.has(merge.gone) { @rejected.has(merge.kept) }

  self = @heeding(@rejected.after_merge(stock, merge))
}

// The saved trail can go on past `from` if a link has been lost since, and that part is dropped.
fn Visit.walk(edit self, from: BookId, to: BookId) {
  at = @trail.find(from) else return
  if @rejected.has(to) or @trail[..at + 1].has(to) { return }
  @trail.truncate(at + 1)
  @trail.push(to)
}

// A trail can't pass through a rejected book, so it ends just before one. Nor can a path end at
// one.
fn Visit.heeding(self, rejected: Rejections) -> Visit {
  Visit {
    trail: @trail[..@trail.find_where(it => rejected.has(it)) else @trail.size],
    rejected,
    familiar: if @familiar is some(it) and rejected.has(it) { none } else { @familiar },
    daunting: if @daunting is some(it) and rejected.has(it) { none } else { @daunting },
  }
}
