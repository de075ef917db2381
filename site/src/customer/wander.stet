// Wandering from a favorite, a book at a time.
import icons { Icon }
import ../display
import ../parts/cover { Cover }
import ../rules/shop/books { Book, BookId }
import ../rules/visit/suggestions { passed_over }
import ../screens
import ./customer
import ./map { ShopMap }
import ./next_book { NextBook }
import ./rejecting { RejectedPile }
import ./trail { Trail }
import ./welcome { Welcome }

const usually_shown = 6

pub view Wander() {
  if customer.trail.last() is some(id) and display.book(id) is some(book) {
    <Trail/>
    <div class="crossroads" key={id}>
      <InHand book={book}/>
      <WhereNext book={book}/>
    </div>
    <RejectedPile/>
    <ShopMap
      hint="Your trail is in gold. Pick a far-off book to get stepping stones to it."
      route={customer.trail_steps}
      lit={customer.trail}
      on.pick={head_for(id, value)}
    />
  } else {
    <Welcome/>
  }
}

// Goes to a book on the map, by one step if that's possible, and otherwise by stepping stones.
fn head_for(here: BookId, there: BookId) {
  if customer.trail.has(there) { return customer.go(:go_back(there)) }
  if display.web.between(here, there) is not none { return customer.go(:walk(here, there)) }
  customer.make(:set_daunting(there))
  plan_from(here)
}

fn plan_from(book: BookId) {
  screens.show(:crossing)
  customer.go(:set_familiar(book))
}

view InHand(book: Book) {
  <section class="in-hand">
    <div class="stand"><Cover book={book}/></div>
    <div class="about">
      <p class="eyebrow">{book.shelf.label}</p>
      <h1 id="heading" tabindex="-1">{book.title}</h1>
      <p class="muted">{book.author}</p>
      <p class="note">{book.note}</p>
      <button class="small" on.click={plan_from(book.id)}>
        <Icon name={icons.footprints}/>"Plan a path from here"
      </button>
    </div>
  </section>
}

view WhereNext(book: Book) {
  var shows_all = false
  live all = customer.next_books
  live shown = if @shows_all { @all.size } else { min(@all.size, usually_shown) }

  <section class="where-next">
    <header>
      <h2>"Where next?"</h2>
      <p class="muted">
        "Loved by the same readers as " <cite>{book.title}</cite>
        if customer.trail.size > 1 { ", and ordered to suit your whole trail." } else { "." }
      </p>
    </header>
    if @all.is_empty() {
      <p class="empty">"There's nowhere new to go from here. Step back, or start a new trail."</p>
    }
    <ul class="next-books" tabindex="-1">
      for next in @all[..@shown] key next.step.to { <NextBook suggestion={next}/> }
    </ul>
    <footer>
      <div>
        for step in passed_over(display.web, @all, @shown) {
          <p class="passed-over">
            <cite>{display.title(step.to)}</cite>
            " shares {step.link.readers} readers, but a bestseller shares readers with everything."
          </p>
        }
      </div>
      if @all.size > usually_shown {
        <button class="small" on.click={@shows_all = not @shows_all}>
          if @shows_all { "Show the best {usually_shown}" } else { "Show all {@all.size}" }
        </button>
      }
    </footer>
  </section>
}
