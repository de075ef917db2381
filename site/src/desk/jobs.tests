// Every change that can be made at the desk, in two halves, so that a test can come between them.
import test_tabs { BrowserTab, css, role }
import ../rules/backups
import ../rules/fixtures { card, shop_of }
import ../rules/shops { Shop }
import ../small_shop { pick }
import ./clerk { ask_to_merge, choose_file, file_stack, preview_stack, type_new_code }

pub fn tiny_shop() -> Shop {
  shop_of("Tiny", ["Emma", "Dune", "Typo"], [card("Gus", [1, 2])], code: "4321")
}

pub table Job      | last_button: Str {
  new_card         | "File the card"
  card_title       | "Save the book"
  correction       | "File the card"
  correction_title | "Save the book"
  card_removal     | "Remove"
  new_stack        | "File the stack"
  stack_removal    | "Take it back"
  new_book         | "Save the book"
  book_correction  | "Save the book"
  book_removal     | "Remove"
  book_merge       | "Merge"
  new_code         | "Save"
  restore          | "Replace"
  erase            | "Replace"
}

// Does all of the job but its last press, at the tiny shop's open desk.
pub fn begin(tab: BrowserTab, job: Job) {
  if job is :new_book | :book_correction | :book_removal { tab.click(role(:tab, "Books")) }
  if job is :new_code | :restore | :erase { tab.click("Back room") }
  if job is :correction | :correction_title { tab.click("Correct Gus's card") }

  match job {
    :new_card => {
      tab.type("Reader's name", "Ivy")
      pick(tab, "Loved", "emma")
    }
    :card_title => pick(tab, "Loved", "Kim")
    :correction => tab.click("Remove: Emma")
    :correction_title => pick(tab, css("dialog input[aria-label=Loved]"), "Kim")
    :card_removal => tab.click("Remove Gus's card")
    :new_stack => preview_stack(tab, "Ivy | Emma\n| Beloved")
    :stack_removal => {
      file_stack(tab, "Ivy | Beloved")
      tab.click("Take back the stack")
    }
    :new_book => tab.click("Add a book")
    :book_correction => tab.click("Correct Emma")
    :book_removal => tab.click("Remove Typo")
    :book_merge => ask_to_merge(tab, "Dune", "Emma")
    :new_code => {
      tab.click("Change them")
      type_new_code(tab, "9999")
    }
    :restore => choose_file(tab, backups.write(other_shop()))
    :erase => tab.click("Erase the shop")
  }

  if job.last_button == "Save the book" { tab.type("Title", "Beloved") }
}

// Presses the job's last button, if it's still there.
pub fn finish(tab: BrowserTab, job: Job) {
  if job == :new_stack and tab.is_visible("Preview the stack") { tab.click("Preview the stack") }
  button = css(
    if job is :new_card | :new_stack { "button" } else { "dialog button" },
    text: job.last_button,
  )
  if tab.count(button) > 0 { tab.click(button) }
}

// It has the tiny shop's ids, for other things.
fn other_shop() -> Shop {
  shop_of("Other", ["Jaws", "Heidi", "Slip"], [card("Una", [1, 2])])
}
