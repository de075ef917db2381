// All the work that can be done at the desk, in two halves, so that a test can come between them.
// The tests of the lock, of privacy, of replacing a shop and of an unreadable one all go through
// this list, so a new feature needs just a row here and its steps in `begin`.
import test_tabs { BrowserTab, css, role }
import ../rules/fixtures { card, shop_of }
import ../rules/shop/backups
import ../rules/shop/shops { Shop }
import ../small_shop { pick }
import ./clerk {
  ask_to_merge, begin_merge, choose_file, enter_card, file_stack, look_up_book, preview_stack,
  type_new_code,
}

pub type Kind =
  | looking    // It changes nothing, and has no last button.
  | writing    // It waits behind the lock.
  | asking     // It's a question or a code, which mustn't wait for whoever comes to the desk next.
  | replacing  // It's a question too, and ends in another shop.

// The sample has no code, nothing to restore, and no book that's on no card.
pub table Job      | kind: Kind | drawer: Str     | last_button: Str | suits_sample: Bool {
  title_search     | :looking   | "Cards"         | ""               | true
  new_card         | :writing   | "Cards"         | "File the card"  | true
  card_title       | :writing   | "Cards"         | "Save the book"  | true
  like_name        | :asking    | "Cards"         | "Someone else"   | true
  correction       | :writing   | "Cards"         | "File the card"  | true
  correction_title | :writing   | "Cards"         | "Save the book"  | true
  card_removal     | :asking    | "Cards"         | "Remove"         | true
  unsettled_stack  | :looking   | "Paste a stack" | ""               | true
  new_stack        | :writing   | "Paste a stack" | "File the stack" | true
  stack_removal    | :asking    | "Paste a stack" | "Take it back"   | true
  book_search      | :looking   | "Books"         | ""               | true
  new_book         | :writing   | "Books"         | "Save the book"  | true
  book_correction  | :writing   | "Books"         | "Save the book"  | true
  book_removal     | :asking    | "Books"         | "Remove"         | false
  merge_search     | :looking   | "Books"         | ""               | true
  book_merge       | :asking    | "Books"         | "Merge"          | true
  new_code         | :asking    | "Back room"     | "Save"           | false
  restore          | :replacing | "Back room"     | "Replace"        | false
  erase            | :replacing | "Back room"     | "Replace"        | true
}

pub fn changing_jobs() -> List<Job> { Job.all.filter(it => it.kind != :looking) }

// The jobs bring these into a shop.
pub const new_reader = "Ivy"
pub const new_title = "Jaws"

// This is the book that's removed, so it has to be on no card.
pub const spare_title = "Typo"

pub fn tiny_shop() -> Shop {
  shop_of("Tiny", ["Emma", "Dune", spare_title], [card("Gus", [1, 2])], code: "4321")
}

// Does all of the job but its last press, at that shop's open desk. It works on the newest card,
// and the first two books that it loves.
pub fn begin(tab: BrowserTab, job: Job, shop: Shop = tiny_shop()) {
  newest = shop.cards[shop.cards.size - 1]
  titles = newest.loved.filter_map(id => shop.book(id)?.title)
  (reader, title, other_title) = (newest.reader, titles[0], titles[1])

  tab.click(role(:tab, job.drawer))
  if job is :correction | :correction_title { tab.click("Correct {reader}'s card") }

  match job {
    :title_search => tab.type("Loved", title)
    :new_card => {
      tab.type("Reader's name", new_reader)
      pick(tab, "Loved", title)
    }
    :card_title => pick(tab, "Loved", new_title)
    :like_name => enter_card(tab, initials_of(reader), [title])
    :correction => tab.click("Remove: {title}")
    :correction_title => pick(tab, css("dialog input[aria-label=Loved]"), new_title)
    :card_removal => tab.click("Remove {reader}'s card")

    // It has a question about a reader, one about a book, and a mistake.
    :unsettled_stack => preview_stack(tab, "{initials_of(reader)} | The {title}\n{reader}")
    :new_stack => preview_stack(tab, "{new_reader} | {title}\n| {new_title}")
    :stack_removal => {
      file_stack(tab, "{new_reader} | {new_title}")
      tab.click("Take back the stack")
    }
    :book_search => look_up_book(tab, title)
    :new_book => tab.click("Add a book")
    :book_correction => {
      look_up_book(tab, title)
      tab.click("Correct {title}")
    }
    :book_removal => tab.click("Remove {spare_title}")
    :merge_search => begin_merge(tab, other_title)
    :book_merge => ask_to_merge(tab, other_title, title)
    :new_code => {
      tab.click("Change them")
      type_new_code(tab, "9999")
    }
    :restore => choose_file(tab, backups.write(other_shop()))
    :erase => tab.click("Erase the shop")
  }

  if job.last_button == "Save the book" { tab.type("Title", new_title) }
}

// Presses the job's last button, if it's still there.
pub fn finish(tab: BrowserTab, job: Job) {
  require job.kind != :looking

  if job == :new_stack and tab.is_visible("Preview the stack") { tab.click("Preview the stack") }
  button = css(
    if job is :new_card | :new_stack { "button" } else { "dialog button" },
    text: job.last_button,
  )
  if tab.count(button) > 0 { tab.click(button) }
}

fn initials_of(name: Str) -> Text {
  name.words().list().map(it => "{it.first_chars(1)}.").join(" ")
}

// It has the tiny shop's ids, for other things.
fn other_shop() -> Shop {
  shop_of("Other", ["Kim", "Heidi", "Slip"], [card("Una", [1, 2])])
}
