// Copying a regular's card into the shop.
import widgets/dialog
import widgets/toasts
import ../display
import ../rules/shop/books { Book }
import ../rules/shop/regulars { Card }
import ../rules/shop/shops { unsaved }
import ../store
import ./book_form { BookDialog, new_book }
import ./book_list { BookList }
import ./like_names { LikeNames }

// A book on the card that the shop doesn't have yet.
pub data NewTitle { book: Book, is_loved: Bool }

pub data CardDraft {
  card: Card = Card { id: unsaved, reader: "", loved: [], gave_up: [] },
  adding: NewTitle? = none,
}

pub view NewCard(edit draft: CardDraft) {
  var filed = 0

  <div class="stack">
    <CardForm
      key={@filed}
      heading="A new card"
      draft={edit @draft}
      takes_focus={@filed > 0}
      on.filed={
        @draft = CardDraft {}
        @filed += 1
      }
    />
    <small class="muted">"For privacy, enter several cards at a sitting."</small>
  </div>
}

pub view Correction(edit draft: CardDraft, on.close) {
  <dialog.AlertDialog class="bare" aria-label="Correction" on.close={on.close()}>
    <CardForm heading="Correct a card" draft={edit @draft} takes_focus={true} on.filed={on.close()}>
      <button type="button" on.click={on.close()}>"Cancel"</button>
    </CardForm>
  </dialog.AlertDialog>
}

view CardForm(heading: Str, edit draft: CardDraft, takes_focus: Bool, on.filed, children: view()) {
  var has_tried = false
  var typed_loved = ""
  var typed_gave_up = ""
  var asking_about = List<Text>()
  live tidy = Card { ..@draft.card, reader: @draft.card.reader.trim() }
  live problem = unpicked(@typed_loved)
    else unpicked(@typed_gave_up)
    else store.shop.problem_filing(@tidy).map(it => Text(it.message))
  live others = store.shop.other_cards_by(@draft.card)

  fn submit() {
    @has_tried = true
    if @problem is not none { return }
    file_as(copy @tidy.reader, [])
  }

  // An answer can lead to another question, if another tab has changed the box meanwhile.
  fn file_as(reader: Str, ruled_out: [Text]) {
    @asking_about = []
    if file_card(Card { ..@tidy, reader }, ruled_out) { return on.filed() }
    if @problem is none { @asking_about = store.shop.readers_like(@tidy) }
  }

  <form class="index-card" aria-label={heading} on.submit={submit()}>
    <h2>{heading}</h2>
    <label>
      <span class="eyebrow">"Reader's name"</span>
      <input autocomplete="off" autofocus={takes_focus} value={edit @draft.card.reader}/>
    </label>
    if @others.first() is some(other) {
      <p class="repeat" role="status">
        "{other.reader} already has {@others.size.with_noun("card", "cards")}. "
        "They'll still count as one reader. If this is someone else, add a surname or a number."
      </p>
    }
    <BookList
      label="Loved"
      listed={edit @draft.card.loved}
      typed={edit @typed_loved}
      on.new_title={@draft.adding = NewTitle { book: new_book(value), is_loved: true }}
    />
    <BookList
      label="Gave up on"
      listed={edit @draft.card.gave_up}
      typed={edit @typed_gave_up}
      on.new_title={@draft.adding = NewTitle { book: new_book(value), is_loved: false }}
    />
    if has_lost_a_book(@tidy) {
      <p class="alert warning" role="status">
        "A book on this card has since been merged or removed, so it's left off. "
        "If it was merged, pick the entry that was kept."
      </p>
    }
    if @has_tried and @problem is some(problem) {
      <p class="danger" role="alert">{problem}</p>
    }
    <footer>children() <button class="primary">"File the card"</button></footer>
  </form>
  if not @asking_about.is_empty() {
    <LikeNames
      written={@tidy.reader}
      readers={@asking_about}
      on.choose={file_as(value, [])}
      on.someone_else={file_as(copy @tidy.reader, copy @asking_about)}
      on.cancel={@asking_about = []}
    />
  }
  if @draft.adding is some(new) {
    <BookDialog
      draft={edit new.book}
      on.saved={
        if new.is_loved { @draft.card.loved.push(value) } else { @draft.card.gave_up.push(value) }
      }
      on.close={@draft.adding = none}
    />
  }
}

fn unpicked(typed: Str) -> Text? {
  if typed.is_blank() { none } else { "Pick a book for “{typed.trim()}”, or clear it." }
}

fn has_lost_a_book(card: Card) -> Bool {
  (card.loved + card.gave_up).any(id => store.shop.book(id) is none)
}

// Returns false if the shop refuses it. A toast can outlast the desk, so it never names the reader
// or their books.
fn file_card(card: Card, ruled_out: [Text]) -> Bool {
  before = copy display.link_count
  if not store.put_card(card, ruled_out) { return false }

  // A tab that has slept only learns of that as it files the card.
  if has_lost_a_book(card) {
    toasts.show(
      "A book was left off that card, since it has been merged or removed.",
      kind: :warning,
    )
  }

  if not store.is_saved { return true }
  gained = display.link_count - before
  news = if gained > 0 { " It made {gained.with_noun("new link", "new links")}." } else { "" }
  toasts.show("The card is filed.{news}", kind: :success)
  true
}
