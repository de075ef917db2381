// Merging two entries of one book.
import widgets/combobox { Combobox }
import widgets/dialog
import widgets/toasts
import ../rules/shop/books { Book, BookId }
import ../rules/shop/merges { Merge }
import ../rules/shop/shops { Shop }
import ../rules/visit/browsing
import ../store
import ./book_changes

// Drawing thousands of books would hold up every key that's typed.
const most_shown = 100

// Has the bookseller pick the entry to keep, and then asks whether they're sure.
pub view MergeDialog(gone: BookId, on.merged: Merge, on.close) {
  var kept: BookId? = none

  // A task ends with its view, so the question doesn't wait for whoever unlocks the desk next.
  task ask {
    run while @kept is not none

    (seen, merge) = (copy store.shop, Merge { gone, kept: @kept else return })
    if await confirm_merge(seen, merge) and merge_books(seen, merge) { await on.merged(merge) }
    await on.close()
  }

  if @kept is none {
    <dialog.AlertDialog class="merging" aria-label="Merge into another book" on.close={on.close()}>
      <div class="stack">
        <h2>"Merge into another book"</h2>
        if store.shop.book(gone) is some(book) {
          <Picker gone={book} on.pick={@kept = value}/>
        } else {
          <p class="danger" role="alert">"Another tab has taken this entry out of the shop."</p>
        }
        <div class="row">
          <button type="button" class="end" on.click={on.close()}>"Cancel"</button>
        </div>
      </div>
    </dialog.AlertDialog>
  }
}

view Picker(gone: Book, on.pick: BookId) {
  var typed = ""
  live others = store.shop.books.filter(it => it.id != gone.id)
  live found = browsing.search(@others, @typed)

  if @others.is_empty() {
    <p>"The shop has no other book."</p>
    return
  }

  <p>"Pick the entry to keep. It will take the place of {described(gone)} on every card."</p>
  <Combobox
    aria-label="The entry to keep"
    placeholder="Type a title or an author"
    text={@typed}
    options={@found[..min(@found.size, most_shown)]}
    mode={:always_open}
    no_options="No other book has that name."
    on.input={@typed = value}
    on.pick={on.pick(value.id)}
  >
    view row(book) {
      <span>{book.title} " " <small class="muted">{book.author}</small></span>
    }
  </Combobox>
  if @found.size > most_shown {
    <small class="muted">"These are the first {most_shown}. Type to find the rest."</small>
  }
}

// Two entries can differ in nothing but their authors.
fn described(book: Book) -> Text {
  if book.author.is_empty() { "“{book.title}”" } else { "“{book.title}” by {book.author}" }
}

fn confirm_merge(shop: Shop, merge: Merge) -> Bool {
  (some(gone), some(kept)) = (shop.book(merge.gone), shop.book(merge.kept)) else return false
  cards = shop.cards.count(card => merge.affects(card)).with_noun("card", "cards")
  await dialog.confirm(
    "Merge {described(gone)} into {described(kept)}?",
    detail: "The entry that goes is {described(gone)}, which is on {cards}. "
      + "{described(kept)} is kept, and takes its place. This can't be undone.",
    accept: "Merge",
    is_destructive: true,
  )
}

// Returns false if the shop refuses it. A toast can outlast the desk, so it never names a book.
fn merge_books(seen: Shop, merge: Merge) -> Bool {
  if not book_changes.merge_books(seen, merge) {
    toasts.show("The shop has just changed in another tab, so nothing was merged.", kind: :error)
    return false
  }

  if store.is_saved { toasts.show("The two entries are merged.", kind: :success) }
  true
}
