// What one customer has told the page.
import json { Json }
import ./books { BookId }

pub type Visit {
  pub readonly trail: List<BookId> = [],
  pub readonly rejected: List<BookId> = [],
  pub readonly familiar: BookId? = none,  // Where their stepping stones start.
  pub readonly daunting: BookId? = none,  // Where those lead.
}
  // allow(slow-guard): each book in these lists took a click, so they stay short.
  claim every book in @rejected {
    not @trail.has(book) and @familiar != book and @daunting != book
  }
  // allow(slow-guard): the trail stays short.
  claim every later, book in @trail {
    every earlier in 0..later { @trail[earlier] != book }
  }

pub Visit is Json

pub fn Visit.new() -> Visit { Visit {} }

pub type Move =
  | start(BookId)
  | walk(from: BookId, to: BookId)
  | go_back(BookId)
  | clear_trail
  | reject(BookId)
  | reconsider(BookId)
  | set_familiar(BookId)
  | set_daunting(BookId)

pub fn Visit.make(edit self, move: Move) {
  // A rejection lasts until the customer takes that very one back.
  claim every book: BookId {
    @rejected.has(book)
      == (move == :reject(book) or ((old @rejected).has(book) and move != :reconsider(book)))
  }

  // Any book that isn't rejected can be chosen, and a step keeps the whole trail that led to it.
  claim match move {
    :start(book) => @rejected.has(book) or (@trail == [book] and @familiar == book)
    :set_familiar(book) => @rejected.has(book) or @familiar == book
    :set_daunting(book) => @rejected.has(book) or @daunting == book
    :walk(from, to) if (old @trail).last() == from and not (old @trail).has(to) =>
      @rejected.has(to) or @trail == old @trail + [to]
    else => true
  }

  match move {
    :start(book) | :set_familiar(book) | :set_daunting(book) if @rejected.has(book) => {}
    :start(book) => {
      @trail = [book]
      @familiar = book
    }
    :walk(from, to) => @walk(from, to)
    :go_back(book) => if @trail.find(book) is some(at) { @trail.truncate(at + 1) }
    :clear_trail => @trail = []
    :reject(book) => @reject(book)
    :reconsider(book) => @rejected.retain(other => other != book)
    :set_familiar(book) => @familiar = book
    :set_daunting(book) => @daunting = book
  }
}

// The saved trail can go on past `from` if a link has been lost since, and that part is dropped.
fn Visit.walk(edit self, from: BookId, to: BookId) {
  at = @trail.find(from) else return
  if @rejected.has(to) or @trail[..at + 1].has(to) { return }
  @trail.truncate(at + 1)
  @trail.push(to)
}

// A trail can't pass through a rejected book, so it ends just before one.
fn Visit.reject(edit self, book: BookId) {
  if @rejected.has(book) { return }
  if @trail.find(book) is some(at) { @trail.truncate(at) }
  if @familiar == book { @familiar = none }
  if @daunting == book { @daunting = none }
  @rejected.push(book)
}
