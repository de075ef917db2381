// Adding a book to the shop, or correcting one.
import icons { Icon }
import widgets/dialog
import ../parts/cover { Cover }
import ../parts/drawings { drawing_of }
import ../rules/shop/books { Book, BookId, Shelf }
import ../rules/shop/emblems { Emblem }
import ../rules/shop/merges { Merge }
import ../rules/shop/shops { unsaved }
import ../store
import ./book_changes
import ./merging { MergeDialog }

pub fn new_book(title: Str) -> Book {
  Book { id: BookId(unsaved), title, author: "", shelf: :other }
}

pub view BookDialog(edit draft: Book, on.saved: BookId, on.merged: Merge, on.close) {
  var has_tried = false
  var is_merging = false
  live tidy = Book { ..@draft, title: @draft.title.trim(), author: @draft.author.trim() }
  live problem = store.shop.book_problem(@tidy)
  live heading = if @draft.id == BookId(unsaved) { "A new book" } else { "Correct a book" }

  fn submit() {
    @has_tried = true
    if @problem is not none { return }
    id = book_changes.put_book(copy @tidy) else return
    on.saved(id)
    on.close()
  }

  <dialog.AlertDialog class="book-dialog" aria-label={@heading} on.close={on.close()}>
    <form on.submit={submit()}>
      <h2>{@heading}</h2>
      <div class="beside-cover">
        <div class="stack">
          <label>"Title" <input autocomplete="off" value={edit @draft.title}/></label>
          <label>"Author" <input autocomplete="off" value={edit @draft.author}/></label>
          <label>
            "Shelf"
            <select value={edit @draft.shelf}>
              for shelf in Shelf.all { <option value={shelf.name}>{shelf.label}</option> }
            </select>
          </label>
        </div>
        <Cover book={@tidy}/>
      </div>
      <label>"A line for customers" <input autocomplete="off" value={edit @draft.note}/></label>
      <EmblemPicker chosen={edit @draft.emblem}/>
      if @has_tried and @problem is some(problem) {
        <p class="danger" role="alert">{problem.message}</p>
      }
      <footer>
        if store.shop.book(@draft.id) is not none {
          <button type="button" class="merge" on.click={@is_merging = true}>
            "Merge into another book"
          </button>
        }
        <button type="button" on.click={on.close()}>"Cancel"</button>
        <button class="primary">"Save the book"</button>
      </footer>
    </form>
  </dialog.AlertDialog>
  if @is_merging {
    <MergeDialog
      gone={@draft.id}
      on.merged={
        on.merged(value)
        on.close()
      }
      on.close={@is_merging = false}
    />
  }
}

view EmblemPicker(edit chosen: Emblem) {
  <div class="emblems" role="radiogroup" aria-label="Emblem on the cover">
    for emblem in Emblem.all {
      <label>
        <input
          type="radio"
          name="emblem"
          aria-label={emblem.name}
          checked={@chosen == emblem}
          on.change={@chosen = emblem}
        />
        <Icon name={drawing_of(emblem)}/>
      </label>
    }
  </div>
}
