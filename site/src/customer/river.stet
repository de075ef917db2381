// A reading path, drawn as stones across a river.
import ../display
import ../parts/cover { Cover }
import ../parts/meter { Meter }
import ../rules/counting/steps { Step }
import ../rules/shop/books { Book }
import ./customer
import ./rejecting { RejectButton }

type Footing = near | stone | far

pub view River() {
  live hops: List<Step> = customer.path?.steps else []

  <ol class="river" aria-label="Your reading path" tabindex="-1">
    <Place footing={:near} book={customer.familiar} arrival={none}/>
    for step in @hops[..max(@hops.size - 1, 0)] {
      <Place footing={:stone} book={display.book(step.to)} arrival={step}/>
    }
    <Place footing={:far} book={customer.daunting} arrival={@hops.last()}/>
  </ol>
}

view Place(footing: Footing, book: Book?, arrival: Step?) {
  <li class="place {footing.name}">
    if arrival is some(step) {
      <p class="hop">
        <span class="tag">
          <strong class="readers">"{step.link.readers} readers loved both"</strong>
          <Meter link={step.link}/>
        </span>
      </p>
    }
    <div class="scene">
      <div class="standing">
        if book is some(it) {
          <Cover book={it}/>
        } else {
          <span class="gap" aria-hidden="true">"?"</span>
        }
      </div>
    </div>
    if book is some(it) {
      <Caption footing={footing} book={it} arrival={arrival}/>
    }
  </li>
}

view Caption(footing: Footing, book: Book, arrival: Step?) {
  <div class="caption">
    <h2>{book.title}</h2>
    <p class="byline">{book.author}</p>
    <p class="note">{book.note}</p>
    if footing == :far and display.web.gave_up_on(book.id) is some(count) {
      <p class="put-off">"{count} regulars gave up on it"</p>
    } else if arrival is some(step) and step.link.put_off > 0 {
      <p class="put-off">"{step.link.put_off} who loved the one before gave up on it"</p>
    }
    if footing == :stone {
      <RejectButton book={book} class="small">"Not for me"</RejectButton>
    }
  </div>
}
