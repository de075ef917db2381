// The books that the shop knows of.
import json { Json }
import ../spelling/names { name_key }
import ../spelling/titles { title_key }
import ./emblems { Emblem }

pub type BookId = distinct Int

pub table Shelf | label: Str {
  comfort       | "Comfort reads"
  crime         | "Crime"
  history       | "Historical"
  classics      | "Classics"
  literary      | "Literary"
  fantasy       | "Fantasy"
  science       | "Science fiction"
  nonfiction    | "Nonfiction"
  other         | "Other"
}

// The note is the bookseller's line about the book, and may be empty.
pub data Book is Json {
  key id: BookId,
  title: Text,
  author: Text,
  shelf: Shelf,
  emblem: Emblem = :book,
  note: Text = "",
}

// What a book is known by when it's entered again, and so gets a new id.
pub data Identity is Json { title: Text, author: Text }

pub fn Book.identity(self) -> Identity {
  Identity { title: title_key(@title), author: name_key(@author) }
}

// A shop's books are entered as its cards list them, so their own order, or that of their ids,
// would spell out those lists. This is the one that customers get.
pub fn in_title_order(stock: [Book]) -> List<Book> {
  stock.sorted_by(book => (book.title[..], book.author[..]))
}
