// Choosing the two ends of a reading path.
import icons { Icon }
import ../display
import ../rules/counting/steps { Step }
import ../rules/counting/strength { closeness_of }
import ../rules/shop/books { Book, BookId }
import ../rules/visit/browsing
import ../rules/visit/offers
import ../rules/visit/paths { most_stones }
import ./customer
import ./map { ShopMap }
import ./picker { BookPicker }
import ./rejecting { RejectedPile }
import ./river { River }

const ideas_shown = 4

pub view Stones() {
  live route: List<Step> = customer.path?.steps else []

  <section class="stones">
    <h1 id="heading" tabindex="-1">"Work up to a book that " <em>"daunts you"</em></h1>
    <div class="ends">
      <End
        label="From a book you know"
        chosen={customer.familiar}
        ideas={browsing.starters(customer.wanted, display.web, ideas_shown)}
        on.pick={customer.make(:set_familiar(value))}
      />
      <End
        label="To a book you mean to read"
        chosen={customer.daunting}
        ideas={browsing.most_daunting(customer.wanted, display.web, ideas_shown)}
        on.pick={customer.make(:set_daunting(value))}
      />
    </div>
    <div class="verdict">
      <p role="status">{verdict()}</p>
      <div class="row tools">
        <Paces/>
        if customer.path is not none {
          <button class="ghost" on.click={Window.print()}>
            <Icon name={icons.printer}/>"Print"
          </button>
        }
      </div>
    </div>
    <River/>
  </section>
  <RejectedPile/>
  <ShopMap
    hint="Your path is in gold. Pick any book to make it your destination."
    route={@route}
    lit={
      [customer.familiar, customer.daunting].filter_map(end => end?.id)
        + @route.map(step => step.to)
    }
    on.pick={customer.go(:set_daunting(value))}
  />
}

view End(label: Str, chosen: Book?, ideas: List<Book>, on.pick: BookId) {
  <div
    class="bank-choice"
    class.chosen={chosen is not none}
    role="group"
    aria-label="{label}, with ideas"
  >
    <p class="eyebrow">{label}</p>
    <BookPicker
      label={label}
      placeholder={chosen?.title else "Search by title or author"}
      on.pick={on.pick(value)}
    />
    <div class="ideas">
      for book in ideas {
        <button class="small" aria-pressed={chosen?.id == book.id} on.click={on.pick(book.id)}>
          {book.title}
        </button>
      }
    </div>
  </div>
}

fn verdict() -> Text {
  from = customer.familiar else return "Choose a book that you know, to set out from."
  to = customer.daunting else return "Now choose where you'd like to end up."
  if from.id == to.id { return "You're there already. Choose two different books." }
  path = customer.path else return no_path(from, to)
  has_leap = path.steps.any(step => closeness_of(step.link.strength) == :faint)
  warning = if has_leap { ", but it takes a leap" } else { "" }
  if path.steps.size == 1 { return "You can go straight there{warning}." }
  "{count_stones(path.steps.size)} will get you there{warning}."
}

fn no_path(from: Book, to: Book) -> Text {
  if not offers.are_joined(display.web, from.id, to.id) {
    "The cards don't join these two within {most_stones} stepping stones. Try another start."
  } else {
    "Every way there goes through a book that you've rejected."
  }
}

fn count_stones(steps: Int) -> Text { (steps - 1).with_noun("stepping stone", "stepping stones") }

view Paces() {
  if customer.offered.size > 1 {
    <div class="segmented" role="group" aria-label="How many stepping stones">
      for i, path in customer.offered key i {
        stones = path.steps.size - 1
        <button aria-pressed={customer.path == path} on.click={customer.set_pace(stones)}>
          {stones.with_noun("stone", "stones")}
        </button>
      }
    </div>
  }
}
