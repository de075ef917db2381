// Merging two entries of one book.
import widgets/combobox { Combobox }
import widgets/dialog
import widgets/toasts
import ../parts/matches { Match }
import ../rules/shop/books { Book, BookId }
import ../rules/shop/merges { Merge }
import ../rules/shop/shops { Shop }
import ../rules/visit/browsing
import ../store
import ./book_changes
import ./confirming { Confirm }

// Drawing thousands of books would hold up every key that's typed.
const most_shown = 100

// The two entries, and the shop as it was when the bookseller picked the one to keep.
data Proposal { seen: Shop, gone: Book, kept: Book }

// Has the bookseller pick the entry to keep, and then asks whether they're sure.
pub view MergeDialog(gone: BookId, on.merged: Merge, on.close) {
  var proposal: Proposal? = none

  if @proposal is some(it) {
    <MergeQuestion proposal={it} on.merged={on.merged(value)} on.close={on.close()}/>
  } else {
    <dialog.AlertDialog class="merging" aria-label="Merge into another book" on.close={on.close()}>
      <div class="stack">
        <h2>"Merge into another book"</h2>
        if store.shop.book(gone) is some(book) {
          <Picker
            gone={book}
            on.pick={@proposal = Proposal { seen: store.shop, gone: book, kept: value }}
          />
        } else {
          <p class="danger" role="alert">"Another tab has taken this entry out of the shop."</p>
        }
        <div class="row">
          <button type="button" class="end" on.click={on.close()}>"Cancel"</button>
        </div>
      </div>
    </dialog.AlertDialog>
  }
}

view Picker(gone: Book, on.pick: Book) {
  var typed = ""
  live others = store.shop.books.filter(it => it.id != gone.id)
  live found = browsing.search(@others, @typed)

  if @others.is_empty() {
    <p>"The shop has no other book."</p>
    return
  }

  <p>"Pick the entry to keep. It will take the place of {described(gone)} on every card."</p>
  <Combobox
    aria-label="The entry to keep"
    placeholder="Type a title or an author"
    text={@typed}
    options={@found[..min(@found.size, most_shown)]}
    mode={:always_open}
    no_options="No other book has that name."
    on.input={@typed = value}
    on.pick={on.pick(value)}
  >
    view row(book) {
      <Match title={book.title} author={book.author}/>
    }
  </Combobox>
  if @found.size > most_shown {
    <small class="muted">"These are the first {most_shown}. Type to find the rest."</small>
  }
}

view MergeQuestion(proposal: Proposal, on.merged: Merge, on.close) {
  live merge = Merge { gone: proposal.gone.id, kept: proposal.kept.id }

  fn answer(is_sure: Bool) {
    if is_sure and merge_books(proposal.seen, copy @merge) { on.merged(@merge) }
    on.close()
  }

  (gone, kept) = (described(proposal.gone), described(proposal.kept))
  cards = proposal.seen.cards.count(card => @merge.affects(card)).with_noun("card", "cards")

  <Confirm
    question="Merge {gone} into {kept}?"
    detail={
      "The entry that goes is {gone}, which is on {cards}. "
        + "{kept} is kept, and takes its place. This can't be undone."
    }
    accept="Merge"
    on.answer={answer(value)}
  />
}

// Two entries can differ in nothing but their authors.
fn described(book: Book) -> Text {
  if book.author.is_empty() { "“{book.title}”" } else { "“{book.title}” by {book.author}" }
}

// Returns false if the shop refuses it. A toast can outlast the desk, so it never names a book.
fn merge_books(seen: Shop, merge: Merge) -> Bool {
  if not book_changes.merge_books(seen, merge) {
    toasts.show("The shop has just changed in another tab, so nothing was merged.", kind: :error)
    return false
  }

  if store.is_saved { toasts.show("The two entries are merged.", kind: :success) }
  true
}
