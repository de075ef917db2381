// Copying a regular's card into the shop.
import widgets/toasts
import ../display
import ../rules/regulars { Card }
import ../rules/shops { unsaved }
import ../store
import ./book_form { BookDialog, new_book }
import ./book_list { BookList }

// A book on the card that the shop doesn't have yet.
data NewTitle { title: Text, is_loved: Bool }

const blank = Card { id: unsaved, reader: "", loved: [], gave_up: [] }

// It's kept here, so that a half-written card is still there after serving a customer.
var new_card = blank

fn discard_new_card() { @new_card = blank }

// Its books would be others in the next shop, and the sample's desk is open to anyone.
task discard_with_the_shop {
  restart on store.edition

  discard_new_card()
}

pub view NewCard() {
  var filed = 0

  <CardForm
    key={@filed}
    heading="A new card"
    card={edit @new_card}
    takes_focus={@filed > 0}
    on.filed={
      discard_new_card()
      @filed += 1
    }
  />
}

pub view CardForm(heading: Str, edit card: Card, takes_focus: Bool, on.filed, children: view()) {
  var has_tried = false
  var typed_loved = ""
  var typed_gave_up = ""
  var adding: NewTitle? = none
  live tidy = Card { ..@card, reader: @card.reader.trim() }
  live problem = unpicked(@typed_loved)
    else unpicked(@typed_gave_up)
    else store.shop.problem_filing(@tidy).map(it => Text(it.message))
  live others = store.shop.other_cards_by(@card)

  fn submit() {
    @has_tried = true
    if @problem is not none { return }
    if file_card(copy @tidy) { on.filed() }
  }

  <form class="index-card" aria-label={heading} on.submit={submit()}>
    <h2>{heading}</h2>
    <label>
      <span class="eyebrow">"Reader's name"</span>
      <input autocomplete="off" autofocus={takes_focus} value={edit @card.reader}/>
    </label>
    if @others.first() is some(other) {
      <p class="repeat" role="status">
        "{other.reader} already has {@others.size.with_noun("card", "cards")}. "
        "They'll still count as one reader. If this is someone else, add an initial."
      </p>
    }
    <BookList
      label="Loved"
      listed={edit @card.loved}
      typed={edit @typed_loved}
      on.new_title={@adding = NewTitle { title: value, is_loved: true }}
    />
    <BookList
      label="Gave up on"
      listed={edit @card.gave_up}
      typed={edit @typed_gave_up}
      on.new_title={@adding = NewTitle { title: value, is_loved: false }}
    />
    if @has_tried and @problem is some(problem) {
      <p class="danger" role="alert">{problem}</p>
    }
    <footer>children() <button class="primary">"File the card"</button></footer>
  </form>
  if @adding is some(new) {
    <BookDialog
      key={new.title}
      book={new_book(new.title)}
      on.saved={if new.is_loved { @card.loved.push(value) } else { @card.gave_up.push(value) }}
      on.close={@adding = none}
    />
  }
}

fn unpicked(typed: Str) -> Text? {
  if typed.is_blank() { none } else { "Pick a book for “{typed.trim()}”, or clear it." }
}

// Returns false if the shop refuses it. A toast can outlast the desk, so it never names the reader
// or their books.
fn file_card(card: Card) -> Bool {
  before = copy display.link_count
  if not store.put_card(card) { return false }
  if not store.is_saved { return true }
  gained = display.link_count - before
  news = if gained > 0 { " It made {gained.with_noun("new link", "new links")}." } else { "" }
  toasts.show("The card is filed.{news}", kind: :success)
  true
}
