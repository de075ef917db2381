// The shop as this browser keeps it. package.stet keeps the customer's screens from using this.
import page
import storage
import ./rules/shop/books { Book, BookId }
import ./rules/shop/merges { Merge }
import ./rules/shop/regulars { Card }
import ./rules/shop/shops { Filing, Shop, Stack }
import ./sample/sample

var area = move_to_safe_area()
live saved = storage.slot("shop", sample.shop, area: @area)

pub live shop = @saved.value
pub live edition = @shop.edition()

// Whether the sample is standing in for a saved shop that can't be read.
pub live is_damaged = @saved.is_unreadable or @shop.is_stand_in()

// Whether the browser kept the latest change.
pub live is_saved = not @saved.has_failed

// Returns false if the saved shop is no longer the one that was seen.
pub fn replace_shop(seen: Shop, next: Shop) -> Bool { swap(it => it.replaced(seen, next)) }

pub fn rename(name: Str, code: Str) -> Bool { change(it => it.rename(name, code)) is not none }

pub fn put_card(card: Card, ruled_out: [Text]) -> Bool {
  change(it => it.put_card(card, ruled_out: ruled_out)) else false
}

pub fn remove_card(id: Int) { _ = change(it => it.remove_card(id)) }

pub fn put_book(book: Book) -> BookId? { try change(it => it.put_book(book)) }

pub fn remove_book(id: BookId) { _ = change(it => it.remove_book(id)) }

pub fn merge_books(seen: Shop, merge: Merge) -> Bool {
  change(it => it.merge_books(seen, merge)) else false
}

pub fn put_stack(seen: Shop, stack: Stack) -> Bool {
  change(it => it.put_stack(seen, stack)) else false
}

// Returns false if the saved shop has changed since that stack was filed.
pub fn take_back(filing: Filing) -> Bool { swap(it => it.taken_back(filing)) }

// For a rule that returns another shop to take this one's place, or none to refuse.
fn swap(make: pure fn(Shop) -> Shop?) -> Bool {
  is_swapped = change(it => {
    it = make(it) else return false
    true
  })

  is_swapped else false
}

// A tab that has slept may not know that the shop was replaced. Its change is then refused, with
// none, and it catches up.
fn change<R: Owned>(make: pure fn(edit Shop) -> R) -> R? {
  known = copy @edition
  save(it => if it.edition() == known { some(make(edit it)) } else { none })
}

// Saving the sample writes over a shop that can't be read, so the sample has to remember that. A
// tab that has slept may not have heard of it yet.
fn save<R: Owned>(make: pure fn(edit Shop) -> R) -> R {
  if @shop.code is none { @saved.read_again() }
  is_unreadable = copy @saved.is_unreadable
  @saved.change(it => {
    answer = make(edit it)
    if is_unreadable { it.note_loss() }
    answer
  })
}

// Only :unsent outlasts a crash, and earlier versions kept the shop in :local. Returns where it is.
fn move_to_safe_area() -> page.StorageArea {
  if Storage.get(:unsent, "shop") is not none { return :unsent }
  text = Storage.get(:local, "shop") else return :unsent
  if not Storage.set(:unsent, "shop", text) { return :local }
  _ = Storage.set(:local, "shop", none)
  :unsent
}
