// All that the bookseller has entered, and the changes that they can make to it.
import json { Json }
import ../spelling/names { are_alike, name_key }
import ./books { Book, BookId }
import ./merges { Merge, is_merged, stays_sound }
import ./regulars { Card, has_given_up, has_loved, has_reader, has_signed, readers_of }
import ./soundness {
  fits, is_sound, is_sound_card, is_sound_list, is_stocked, passes_inspection, reuses_no_id,
}

// No book or card has this id, so it marks one that hasn't been saved yet.
pub const unsaved = 0

// This is far more than a shop can use, so only a backup that was edited by hand gets near it.
pub const highest_id = 1_000_000_000

// Within an edition, ids are never used again, so a rejection can't pass to another book.
pub type Shop {
  pub readonly name: Text,
  pub readonly books: List<Book>,
  pub readonly cards: List<Card>,
  pub readonly last_id: Int,
  pub readonly code: Text? = none,  // It unlocks the desk. Only the sample shop has none.
  replacements: Int = 0,
  covers_loss: Bool = false,  // It only means something in the sample.
}
  // Soundness isn't claimed of every Shop, since a saved one with a flaw could then not be opened.
  claim every method {
    if is_sound(old self) { is_sound(self) }
  }
  claim every method { reuses_no_id(old self, self) }
  claim every method {
    if old @is_stand_in() { @is_stand_in() or @code is not none }
  }

pub Shop is Json

// Founding, restoring or erasing a shop begins a new edition, whose ids may mean other things.
pub data Edition { number: Int, is_sample: Bool }

pub fn Shop.edition(self) -> Edition { Edition { number: @replacements, is_sample: @code is none } }

// Whether this is the sample, in the place of a saved shop that couldn't be read.
pub fn Shop.is_stand_in(self) -> Bool { @covers_loss and @code is none }

pub fn Shop.note_loss(edit self) {
  claim @is_stand_in() == (@code is none)
  claim identical(self, Shop { ..old self, covers_loss: @covers_loss })

  @covers_loss = @code is none
}

pub fn Shop.new(name: Str, books: [Book], cards: [Card], code: Text? = none) -> Shop {
  claim is_sound(result)

  ids = books.map(book => Int(book.id)) + cards.map(card => card.id)
  shop = Shop { name, books, cards, last_id: ids.max() else 0, code }
  if not passes_inspection(shop) { panic("the shop isn't sound") }
  shop
}

// Returns a new shop with no cards, to take this one's place.
pub fn Shop.founded(self, name: Str, code: Str, keeps_books: Bool) -> Shop {
  claim if is_sound(self) { is_sound(result) }
  claim reuses_no_id(self, result) and result.cards.is_empty() and result.code == code
  claim if keeps_books { result.books == @books } else { result.books.is_empty() }

  Shop { ..self, name, books: if keeps_books { @books } else { [] }, cards: [], code }
}

pub fn Shop.rename(edit self, name: Str, code: Str) {
  claim @name == name and @code == code
  claim identical(self, Shop { ..old self, name: @name, code: @code })

  @name = name
  @code = code
}

pub fn Shop.without_code(self) -> Shop { Shop { ..self, code: none } }

pub fn Shop.with_contents_of(self, other: Shop) -> Shop {
  claim if is_sound(self) and is_sound(other) { is_sound(result) }

  Shop { ..other, name: @name, code: @code, last_id: max(@last_id, other.last_id) }
}

// Returns `next` as a new edition, or none unless this is just the shop that the bookseller saw
// when they agreed to lose it.
pub fn Shop.replaced(self, seen: Shop, next: Shop) -> Shop? {
  claim (result is none) == (self != seen)
  claim if result is some(shop) {
    shop.edition().number > @edition().number
      and shop == Shop { ..next, replacements: shop.replacements, covers_loss: shop.covers_loss }
  }

  // Erasing a stand-in leaves a stand-in, and only a shop with a code ends that.
  claim if result is some(shop) { shop.is_stand_in() == (@is_stand_in() and next.code is none) }

  claim if result is some(shop) and is_sound(next) { is_sound(shop) }

  if self != seen { return none }
  covers_loss = @is_stand_in() and next.code is none
  Shop { ..next, replacements: @replacements + 1, covers_loss }
}

pub table CardProblem | message: Str {
  unsigned            | "A card needs a name, so that its reader only counts once."
  empty               | "List at least one book."
  contradictory       | "A book can't be both loved and given up on."
  no_room             | "The shop has no room for another card."
}

pub fn Shop.problem_filing(self, card: Card) -> CardProblem? {
  if @last_id >= highest_id and not @cards.any(it => it.id == card.id) { return :no_room }
  card_problem(@tidied(card))
}

pub fn card_problem(card: Card) -> CardProblem? {
  if name_key(card.reader).is_empty() { return :unsigned }
  listing_problem(card)
}

pub fn listing_problem(card: Card) -> CardProblem? {
  if card.loved.is_empty() and card.gave_up.is_empty() { return :empty }
  if card.loved.any(book => card.gave_up.has(book)) { return :contradictory }
  none
}

pub fn Shop.book(self, id: BookId) -> Book? { @books.first_where(it => it.id == id) }

pub fn Shop.other_cards_by(self, card: Card) -> List<Card> {
  reader = name_key(card.reader)
  if reader.is_empty() { return [] }
  @cards.filter(other => other.id != card.id and name_key(other.reader) == reader)
}

// Returns the readers who might have written a card that would otherwise bring in a new one.
pub fn Shop.readers_like(self, card: Card) -> List<Text> {
  spec is_new = not has_signed(@cards, name_key(card.reader))
  claim every name in result {
    is_new and any other in @cards { other.reader == name and is_like(card, other) }
  }

  claim every other in @cards {
    if is_new and is_like(card, other) { has_reader(result, other) }
  }

  claim every later, name in result {
    every earlier in 0..later { name_key(result[earlier]) != name_key(name) }
  }

  reader = name_key(card.reader)
  if @cards.any(it => name_key(it.reader) == reader) { return [] }
  readers_of(@cards.filter(other => is_like(card, other)))
}

fn is_like(card: Card, other: Card) -> Bool {
  other.id != card.id and are_alike(card.reader, other.reader)
}

// A book can be removed while a card that lists it is being written.
fn Shop.tidied(self, card: Card) -> Card {
  Card { ..card, loved: @stocked(card.loved), gave_up: @stocked(card.gave_up) }
}

// Returns those of the books that the shop has, once each.
fn Shop.stocked(self, listed: [BookId]) -> List<BookId> {
  claim is_sound_list(result, @books)
  claim every id: BookId {
    result.has(id) == (listed.has(id) and is_stocked(id, @books))
  }

  var kept = List<BookId>()
  for id in listed {
    if @book(id) is not none and not kept.has(id) { kept.push(id) }
  }

  kept
}

// Replaces the card that has the same id, or else adds this one. Returns false if it has a problem,
// which the form looks for too, but its tab may have missed another's change. It also does if the
// card might be another reader's, unless the bookseller has `ruled_out` each such reader.
pub fn Shop.put_card(edit self, written: Card, ruled_out: [Text] = []) -> Bool {
  claim result
    == (old @problem_filing(written) is none
      and every name in old @readers_like(written) { ruled_out.has(name) })
  claim result or self == old self
  claim @books == old @books
  claim every other in old @cards { other.id == written.id or @cards.has(other) }
  claim if result {
    any card in @cards { says_the_same(card, written, @books) }
  }

  // A correction takes the old card's place, so what was struck out no longer counts.
  claim if result and (old @cards).any(it => it.id == written.id) {
    @cards.size == old @cards.size and any card in @cards {
      card.id == written.id and says_the_same(card, written, @books)
    }
  }

  // Nobody comes to count twice by signing in another way.
  claim if is_sound(old self) { adds_no_like_reader(old @cards, @cards, ruled_out) }

  if @problem_filing(written) is not none { return false }
  if not @readers_like(written).all(name => ruled_out.has(name)) { return false }
  card = @tidied(written)
  if @cards.find_where(it => it.id == card.id) is some(at) {
    @cards[at] = card
  } else {
    @last_id += 1
    @cards.push(Card { ..card, id: @last_id })
  }

  true
}

spec fn adds_no_like_reader(was: [Card], now: [Card], ruled_out: [Text]) -> Bool {
  every card in now {
    has_signed(was, name_key(card.reader)) or every other in now {
      other.id == card.id
        or not are_alike(card.reader, other.reader)
        or has_reader(ruled_out, other)
    }
  }
}

spec fn says_the_same(filed: Card, written: Card, stock: [Book]) -> Bool {
  filed.reader == written.reader and every book in stock {
    filed.loved.has(book.id) == written.loved.has(book.id)
      and filed.gave_up.has(book.id) == written.gave_up.has(book.id)
  }
}

pub fn Shop.remove_card(edit self, id: Int) {
  claim every card in old @cards { @cards.has(card) == (card.id != id) }
  claim @books == old @books

  @cards.retain(card => card.id != id)
}

pub table BookProblem | message: Str {
  untitled            | "A book needs a title."
  repeated            | "The shop already has that book."
  no_room             | "The shop has no room for another book."
}

pub fn Shop.book_problem(self, book: Book) -> BookProblem? {
  if book.title.is_blank() { return :untitled }
  if @comes_to_repeat(book) { return :repeated }
  if @last_id >= highest_id and @book(book.id) is none { return :no_room }
  none
}

// Two entries that already match can still be corrected, until they're merged.
fn Shop.comes_to_repeat(self, book: Book) -> Bool {
  (key, saved_key) = (book.key(), @book(book.id).map(it => it.key()))
  others = @books.filter_map(it => if it.id != book.id { it.key() } else { none })
  others.any(other => key.matches(other) and not (saved_key is some(it) and it.matches(other)))
}

// Replaces the book that has the same id, or else adds this one. Returns its id, or none if it has
// a problem.
pub fn Shop.put_book(edit self, book: Book) -> BookId? {
  claim (result is none) == (old @book_problem(book) is not none)
  claim if result is some(id) { @books.has(Book { ..book, id }) } else { self == old self }
  claim @cards == old @cards
  claim every other in old @books { other.id == book.id or @books.has(other) }

  if @book_problem(book) is not none { return none }
  if @books.find_where(it => it.id == book.id) is some(at) {
    @books[at] = book
    return book.id
  }

  @last_id += 1
  @books.push(Book { ..book, id: BookId(@last_id) })
  BookId(@last_id)
}

// A book stays for as long as a card lists it.
pub fn Shop.remove_book(edit self, id: BookId) {
  claim @cards == old @cards
  claim every other in old @books { other.id == id or @books.has(other) }

  if @cards.any(card => card.loved.has(id) or card.gave_up.has(id)) { return }
  @books.retain(book => book.id != id)
}

// Makes one book of two entries. Returns false unless this is just the shop that the bookseller saw
// when they were asked, and it has both.
pub fn Shop.merge_books(edit self, seen: Shop, merge: Merge) -> Bool {
  spec gone = merge.gone
  spec kept = merge.kept
  claim result
    == (old self == seen
      and gone != kept
      and is_stocked(gone, old @books)
      and is_stocked(kept, old @books))
  claim result or identical(self, old self)
  claim identical(self, Shop { ..old self, books: @books, cards: @cards })
  claim if result { @books == (old @books).filter(book => book.id != gone) }
  claim @cards.size == old @cards.size
  claim if result {
    every i, was in old @cards { is_merged(was, @cards[i], merge) }
  }

  // The kept book loses none of either entry's readers, and gains nobody else.
  claim if result {
    every reader: Text {
      has_loved(@cards, reader, kept)
        == (has_loved(old @cards, reader, gone) or has_loved(old @cards, reader, kept))
    }
  }

  // Nobody's word on any other book is lost or made up.
  claim every reader: Text {
    every other: BookId {
      other == gone
        or other == kept
        or (has_loved(@cards, reader, other) == has_loved(old @cards, reader, other)
          and has_given_up(@cards, reader, other) == has_given_up(old @cards, reader, other))
    }
  }

  if self != seen or merge.gone == merge.kept { return false }
  if @book(merge.gone) is none or @book(merge.kept) is none { return false }
  @cards = @cards.map(card => merge.applied_to(card))
  @books.retain(book => book.id != merge.gone)
  proof if is_sound(old self) {
    prove is_stocked(merge.kept, old @books)
    prove every book in old @books { book.id == merge.gone or is_stocked(book.id, @books) }
    prove every i, card in @cards { is_sound_card(card, @books) } by {
      stays_sound((old @cards)[i], card, merge, old @books, @books)
    }
  }

  true
}

// Books and cards to add together. Their ids run on from the shop's last, the books' first.
pub data Stack { books: List<Book>, cards: List<Card> }

pub fn Shop.has_room_for(self, stack: Stack) -> Bool {
  @last_id <= highest_id - stack.books.size - stack.cards.size
}

// Adds all of the stack or none of it. Returns false unless this is just the shop that was seen in
// its preview, since who's new and which books are the same was decided there.
pub fn Shop.put_stack(edit self, seen: Shop, stack: Stack) -> Bool {
  claim result == (old self == seen and fits(stack, old self))
  claim result or identical(self, old self)
  claim if result {
    @books == old @books + stack.books and @cards == old @cards + stack.cards
  }

  claim identical(self, Shop { ..old self, books: @books, cards: @cards, last_id: @last_id })

  if self != seen or not fits(stack, self) { return false }
  @books += stack.books
  @cards += stack.cards
  @last_id += stack.books.size + stack.cards.size
  true
}

// The shop just before a stack was filed, and just after.
pub data Filing { before: Shop, after: Shop }

// Returns the shop without that stack, or none if it has changed since. The stack's ids stay used,
// since a customer may have rejected one of its books.
pub fn Shop.taken_back(self, filing: Filing) -> Shop? {
  claim (result is none) == (self != filing.after)
  claim if result is some(shop) {
    shop.last_id >= @last_id
      and shop == Shop {
        ..self,
        books: filing.before.books,
        cards: filing.before.cards,
        last_id: shop.last_id,
      }
  }

  claim if result is some(shop) and is_sound(self) and is_sound(filing.before) { is_sound(shop) }

  if self != filing.after { return none }
  was = filing.before
  Shop { ..self, books: was.books, cards: was.cards, last_id: max(@last_id, was.last_id) }
}
