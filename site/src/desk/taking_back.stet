// Undoing the stack that was last filed, for as long as nothing else would be undone with it.
import widgets/toasts
import ../rules/shop/shops { Filing, Shop }
import ../store
import ./book_changes
import ./confirming { Confirm }

// It's kept here, so that it's still there after the desk has locked.
var latest: Filing? = none

// The offer doesn't come back if a later change puts the shop as it was.
task withdraw_on_change {
  restart on store.shop

  if @latest is some(filing) and filing.after != store.shop { @latest = none }
}

// A stack that changed nothing leaves the offer for the one before.
pub fn offer(before: Shop) {
  if before.cards != store.shop.cards { @latest = Filing { before, after: store.shop } }
}

pub view TakeBackOffer() {
  if @latest is some(filing) { <Offer filing={filing}/> }
}

view Offer(filing: Filing) {
  var is_asking = false
  live cards = (filing.after.cards.size - filing.before.cards.size).with_noun("card", "cards")
  live books = (filing.after.books.size - filing.before.books.size).with_noun("book", "books")

  fn answer(is_sure: Bool) {
    @is_asking = false
    if is_sure and not book_changes.take_back(filing) {
      toasts.show("The shop has just changed in another tab, so the stack stays.", kind: :error)
    }
  }

  <div class="row">
    <p>"The last stack added {@cards} and {@books}."</p>
    <button class="small" on.click={@is_asking = true}>"Take back the stack"</button>
  </div>
  if @is_asking {
    <Confirm
      question="Take back the stack's {@cards} and {@books}?"
      detail="The books and cards will be as they were before it was filed."
      accept="Take it back"
      on.answer={answer(value)}
    />
  }
}
