// The shop as this browser keeps it. package.stet keeps the customer's screens from using this.
import storage
import ./rules/books { Book, BookId }
import ./rules/regulars { Card }
import ./rules/shops { Shop }
import ./sample/sample

live saved = storage.slot("shop", sample.shop)

pub live shop = @saved.value

// Whether the sample is standing in for a saved shop that can't be read.
pub live is_damaged = @saved.is_unreadable

// Whether the browser kept the latest change.
pub live is_saved = not @saved.has_failed

pub fn replace_shop(other: Shop) { @saved.set(other) }

pub fn rename(name: Str, code: Str) { @saved.change(it => it.rename(name, code)) }

pub fn put_card(card: Card) -> Bool { @saved.change(it => it.put_card(card)) }

pub fn remove_card(id: Int) { @saved.change(it => it.remove_card(id)) }

pub fn put_book(book: Book) -> BookId? { @saved.change(it => it.put_book(book)) }

pub fn remove_book(id: BookId) { @saved.change(it => it.remove_book(id)) }
