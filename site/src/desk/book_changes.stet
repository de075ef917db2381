// Every way for the desk to change or lose one of the shop's entries, with what each has to do for
// the customer's rejections. package.stet keeps the screens from going round these.
//
// An entry can be rejected with no saved note of its title and author: one that was entered again
// is only recognized as the screen is drawn, and an earlier version noted nothing. So the note has
// to be saved while the entry still has them.
import ../customer/customer
import ../rules/shop/books { Book, BookId }
import ../rules/shop/merges { Merge }
import ../rules/shop/shops { Filing, Shop }
import ../store

pub fn put_book(book: Book) -> BookId? {
  customer.note_rejections(store.shop.books)
  store.put_book(book)
}

pub fn remove_book(id: BookId) {
  customer.note_rejections(store.shop.books)
  store.remove_book(id)
}

// A merge can be refused, so the rejection only follows afterward, by the books that were seen.
pub fn merge_books(seen: Shop, merge: Merge) -> Bool {
  if not store.merge_books(seen, merge) { return false }
  customer.follow_merge(seen.books, merge)
  true
}

// This needs no note. Only the stack's own entries go, unchanged since they were filed, and any of
// those that's rejected has a title and author that are noted already.
pub fn take_back(filing: Filing) -> Bool { store.take_back(filing) }
