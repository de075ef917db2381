// The books that the customer has come through, with the readers behind each step.
import icons { Icon }
import ../display
import ../parts/cover { Cover }
import ../rules/shop/books { BookId }
import ./customer

pub view Trail() {
  <section class="trail" aria-label="Your trail">
    <p class="eyebrow">"Your trail"</p>
    <ol>
      if customer.trail.first() is some(first) { <li><Stop id={first}/></li> }
      for step in customer.trail_steps {
        <li><span class="thread">"{step.link.readers} readers"</span><Stop id={step.to}/></li>
      }
    </ol>
    <button class="ghost small" on.click={customer.go(:clear_trail)}>
      <Icon name={icons.rotate_ccw}/>"New trail"
    </button>
  </section>
}

view Stop(id: BookId) {
  book = display.book(id) else return
  is_here = customer.trail.last() == id

  <button
    class="plain stop"
    aria-label={if is_here { "You're at {book.title}" } else { "Go back to {book.title}" }}
    aria-current={if is_here { "step" }}
    on.click={customer.go(:go_back(id))}
  >
    <span class="thumb"><Cover book={book}/></span>
    <span class="name">{book.title}</span>
  </button>
}
