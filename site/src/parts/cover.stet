// A clothbound cover, drawn from a book's shelf and emblem. It's as wide as its parent, and is
// hidden from screen readers, so whatever holds it has to name the book.
import icons { Icon }
import ../rules/shop/books { Book }
import ./drawings { drawing_of }

pub view Cover(book: Book) {
  // The title varies the binding, so that books from one shelf look related but not alike.
  live binding = book.title.size % 4

  <span class="cover cloth-{book.shelf.name} binding-{@binding}" aria-hidden="true">
    <span class="boards">
      <span class="title" class.long={book.title.size > 24}>{book.title}</span>
      <span class="emblem"><Icon name={drawing_of(book.emblem)}/></span>
      <span class="author">{book.author}</span>
    </span>
  </span>
}
