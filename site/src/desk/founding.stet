// Going from the sample shop to a real one.
import widgets/dialog
import widgets/toasts
import ../customer/customer
import ../display
import ../rules/shop/shops { Shop }
import ../store
import ./lock

const shortest_code = 4

// Returns false if the shop has changed since it was seen. A trail would mean other books in
// another shop, so that goes too.
pub fn move_to(seen: Shop, next: Shop) -> Bool {
  if not store.replace_shop(seen, next) {
    toasts.show("The shop has just changed in another tab, so it wasn't replaced.", kind: :error)
    return false
  }

  customer.leave()
  true
}

pub view SampleNotice() {
  var is_asking = false

  <div class="notice">
    <p>
      <strong>"This is a sample shop, with invented readers. "</strong>
      "Its desk is open to anyone, so keep real cards for a shop of your own, which locks."
    </p>
    <button on.click={@is_asking = true}>"Start your own shop"</button>
  </div>
  if @is_asking { <ShopDialog on.close={@is_asking = false}/> }
}

// Names a shop and sets its code. If that's the sample, it becomes a real shop with no cards.
pub view ShopDialog(on.close) {
  var name = if display.is_sample { "" } else { display.shop_name }
  var code = ""
  var code_again = ""
  var keeps_books = true
  var has_tried = false
  live problem = problem_with(@name, @code, @code_again)

  fn submit() {
    @has_tried = true
    if @problem is not none { return }
    seen = copy store.shop
    is_done = if display.is_sample {
      move_to(seen, seen.founded(@name.trim(), @code, @keeps_books))
    } else {
      store.rename(copy @name.trim(), copy @code)
    }

    if is_done and seen.code is none { lock.forget_guesses() }
    if is_done { lock.keep_open(@code) }
    on.close()
  }

  <dialog.AlertDialog aria-label="Your own shop" on.close={on.close()}>
    <form on.submit={submit()}>
      <h2>"Your own shop"</h2>
      if display.is_sample {
        <p class="muted">"It takes the sample's place, and starts with no cards."</p>
        <label>
          <input type="checkbox" checked={edit @keeps_books}/>"Keep the sample's list of books"
        </label>
      }
      <label>"Shop's name" <input autofocus autocomplete="off" value={edit @name}/></label>
      <label>"Desk code" <input type="password" autocomplete="off" value={edit @code}/></label>
      <label>
        "The code again" <input type="password" autocomplete="off" value={edit @code_again}/>
      </label>
      <small class="muted">
        "The code keeps customers away from the cards. "
        "It's stored unencrypted in this browser, so don't use a password that matters."
      </small>
      if @has_tried and @problem is some(problem) { <p class="danger" role="alert">{problem}</p> }
      <footer>
        <button type="button" on.click={on.close()}>"Cancel"</button>
        <button class="primary">
          if display.is_sample { "Open the shop" } else { "Save" }
        </button>
      </footer>
    </form>
  </dialog.AlertDialog>
}

fn problem_with(name: Str, code: Str, code_again: Str) -> Text? {
  if name.is_blank() { return "The shop needs a name." }
  if code.char_count() < shortest_code {
    return "The code needs {shortest_code} characters or more."
  }

  if code != code_again { return "The two codes differ." }
  none
}
