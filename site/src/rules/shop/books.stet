// The books that the shop knows of.
import json { Json }
import ../spelling/names { name_key }
import ../spelling/titles { title_key }
import ./emblems { Emblem }

pub type BookId = distinct Int

pub table Shelf | label: Str {
  comfort       | "Comfort reads"
  crime         | "Crime"
  history       | "Historical"
  classics      | "Classics"
  literary      | "Literary"
  fantasy       | "Fantasy"
  science       | "Science fiction"
  nonfiction    | "Nonfiction"
  other         | "Other"
}

// The note is the bookseller's line about the book, and may be empty.
pub data Book is Json {
  key id: BookId,
  title: Text,
  author: Text,
  shelf: Shelf,
  emblem: Emblem = :book,
  note: Text = "",
}

// What a book is known by, whatever its id and however it's spelled. There are two ways to compare:
// - `==` is for remembering one book, as a rejection or an answer does. A missing author equals
//   only another missing one, or what was said of Kim would hold for every author's Kim.
// - `matches` is for entering a book, by hand or in a stack. A missing author matches any, since
//   cards often leave it out, and a second entry would split the book's readers.
pub data BookKey { title_key: Text, author_key: Text }

pub BookKey is Json {
  title_key as "title"
  author_key as "author"
}

pub fn BookKey.new(title: Str, author: Str) -> BookKey {
  BookKey { title_key: title_key(title), author_key: name_key(author) }
}

pub fn Book.key(self) -> BookKey { BookKey(@title, @author) }

// A dash or a question mark is no author.
pub fn BookKey.has_author(self) -> Bool { not @author_key.is_empty() }

pub fn BookKey.matches(self, other: BookKey) -> Bool {
  @title_key == other.title_key
    and (@author_key == other.author_key or not @has_author() or not other.has_author())
}

// A shop's books are entered as its cards list them, so their own order, or that of their ids,
// would spell out those lists. This is the one that customers get.
pub fn in_title_order(stock: [Book]) -> List<Book> {
  stock.sorted_by(book => (book.title[..], book.author[..]))
}
