// The first screen, where a customer names a favorite.
import ../display
import ../parts/cover { Cover }
import ../rules/counting/links { several }
import ../rules/visit/browsing
import ./customer
import ./map { ShopMap }
import ./picker { BookPicker }

pub view Welcome() {
  live starters = browsing.starters(customer.wanted, display.web, 8)

  <section class="welcome">
    <h1 id="heading" tabindex="-1">"Start with a book " <em>"you love"</em></h1>
    <p class="lede">
      "The regulars at {display.shop_name} have told us what they loved. "
      "Wherever {several} or more of them agree, one book leads to another."
    </p>
    <div class="finder">
      <BookPicker
        label="A book you love"
        placeholder="Search by title or author"
        on.pick={customer.go(:start(value))}
      />
    </div>
    <ul class="bookshelf" aria-label="Or take one off the shelf">
      for book in @starters {
        <li>
          <button
            class="plain"
            aria-label="Start from {book.title}"
            on.click={customer.go(:start(book.id))}
          >
            <Cover book={book}/>
          </button>
        </li>
      }
    </ul>
  </section>
  <ShopMap
    hint="Books that share readers sit close together. Pick any to start there."
    on.pick={customer.go(:start(value))}
  />
}
