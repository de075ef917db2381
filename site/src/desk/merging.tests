import json
import test_tabs { BrowserTab, css, open_tab, role, wait }
import ../rules/fixtures { book, card, empty_shop, shop_of }
import ../rules/shop/regulars { Card }
import ../small_shop { locked_books, open_shop, pick, saved_shop }
import ./clerk {
  ask_to_merge, begin_merge, choose_file, enter_card, file_stack, look_up_book, open_desk,
  open_second_desk, readers_between, row_of, totals, unlock,
}

with test_tabs

const split_stack = """
  Ann Orr | Emma | Jane Austen
  | Middlemarch | George Eliot | | Classics
  Bo Chan | Emma
  | Middlemarch
  Cy Diaz | Emma
  | Midlemarch
  Di Fox | Middlemarch
  | Midlemarch
  Ed Gray | Midlemarch
  | Middlemarch | | gave up
  Flo Hart | Midlemarch | | gave up
  """

const split_totals: List<Text> = ["7", "6", "0 of 3", "0"]
const refusal = "The shop has just changed in another tab, so nothing was merged."

// Middlemarch's readers are split between it and the misspelled Midlemarch, so neither is linked
// to Emma until they're merged. Bo Chan has the two on separate cards.
fn open_split_desk() -> BrowserTab {
  tab = open_desk(empty_shop())
  file_stack(tab, split_stack)
  file_stack(tab, "Bo Chan | Midlemarch")
  expect totals(tab) == split_totals
  tab
}

fn choices(tab: BrowserTab) -> List<Text> { tab.texts(css(".merging [role=option]")) }

fn asks_about(tab: BrowserTab, cards: Str) -> Bool {
  tab.count(css("dialog", showing: "which is on {cards}.")) == 1
}

fn warns_of_a_loss(tab: BrowserTab) -> Bool {
  tab.count(css(".alert", showing: "merged or removed")) == 1
}

fn book_row(tab: BrowserTab, title: Str) -> List<Text> {
  look_up_book(tab, title)
  row_of(tab, title)
}

// What the reader's card loved, and gave up on.
fn card_row(tab: BrowserTab, reader: Str) -> List<Text> {
  tab.click(role(:tab, "Cards"))
  tab.texts(css("tr:has([aria-label=\"Correct {reader}'s card\"]) .titles"))
}

fn expect_merged(tab: BrowserTab) {
  expect totals(tab) == ["7", "6", "2 of 2", "1"]
  expect book_row(tab, "Middlemarch") == ["George Eliot", "Classics", "5", "1", "1"]
  expect card_row(tab, "Di Fox") == ["Middlemarch", ""]
  expect card_row(tab, "Ed Gray") == ["Middlemarch", ""]
  expect card_row(tab, "Flo Hart") == ["", "Middlemarch"]
  expect readers_between(tab, "emma", "Middlemarch") == ["3 readers loved both"]
}

test "the question names both entries and counts the cards, and cancelling changes nothing" {
  tab = open_split_desk()
  before = saved_shop(tab)
  begin_merge(tab, "Midlemarch")
  expect choices(tab) == ["Emma Jane Austen", "Middlemarch George Eliot"]
  tab.click(css("[role=option]", showing: "Middlemarch"))
  expect tab.is_visible("Merge “Midlemarch” into “Middlemarch” by George Eliot?")
  expect tab.is_visible(
    "The entry that goes is “Midlemarch”, which is on 5 cards. "
      + "“Middlemarch” by George Eliot is kept, and takes its place. This can't be undone."
  )

  tab.click(css("dialog:not(.book-dialog) button", text: "Cancel"))
  expect totals(tab) == split_totals and saved_shop(tab) == before
}

test "a merge brings the two entries' readers together, and outlasts a reload" {
  set_time_limit(120s)
  tab = open_split_desk()
  ask_to_merge(tab, "Midlemarch", "Middlemarch")
  tab.click("Merge")
  expect tab.count(css("dialog")) == 0 and tab.is_visible("The two entries are merged.")
  expect_merged(tab)
  tab.reload()
  expect tab.browser_messages() == []
  unlock(tab)
  expect_merged(tab)
}

test "the kept entry stays as it is, and can then be given the other's title" {
  tab = open_split_desk()
  ask_to_merge(tab, "Middlemarch", "Midlemarch")
  expect asks_about(tab, "4 cards")
  tab.click("Merge")
  expect book_row(tab, "Midlemarch") == ["", "Other", "5", "1", "1"]
  tab.click("Correct Midlemarch")
  tab.type("Title", "Middlemarch")
  tab.click("Save the book")
  expect book_row(tab, "Middlemarch") == ["", "Other", "5", "1", "1"]
}

test "after a merge the stack can't be taken back, and a backup can be restored" {
  set_time_limit(120s)
  tab = open_split_desk()
  ask_to_merge(tab, "Midlemarch", "Middlemarch")
  expect tab.is_visible("Take back the stack")
  tab.click("Merge")
  expect not tab.is_visible("Take back the stack")
  for label in ["Back room", "Download a backup"] { tab.click(label) }

  expect tab.count(css(".alert")) == 0
  choose_file(tab, tab.downloads()[0].text())
  tab.click("Replace")
  tab.click("Back room")
  expect tab.count(css(".alert")) == 0
  expect_merged(tab)
}

test "nothing is merged if another tab has filed a card since the question, heard or not" {
  set_time_limit(120s)
  tab = open_split_desk()
  ask_to_merge(tab, "Midlemarch", "Middlemarch")
  if each(true, false) {
    enter_card(open_second_desk(), "Gus Ito", ["Midlemarch"])
  } else {
    var changed = json.decode<Shop>(saved_shop(tab))
    expect changed.put_card(card("Gus Ito", [3]))
    tab.store(:unsent, "shop", json.encode(changed), is_heard: false)
  }

  before = saved_shop(tab)
  expect asks_about(tab, "5 cards")
  tab.click("Merge")
  expect tab.is_visible(refusal) and saved_shop(tab) == before
  expect totals(tab) == ["8", "7", "0 of 3", "0"]

  tab.click("Merge into another book")
  pick(tab, "The entry to keep", "Middlemarch")
  expect asks_about(tab, "6 cards")
  tab.click("Merge")
  expect book_row(tab, "Middlemarch")[2] == "6"
}

test "of two tabs that ask about the same entries, only the first to agree merges them" {
  set_time_limit(120s)
  (first, second) = (open_split_desk(), open_second_desk())
  (gone, kept) = each(("Midlemarch", "Middlemarch"), ("Middlemarch", "Midlemarch"))
  ask_to_merge(first, "Midlemarch", "Middlemarch")
  ask_to_merge(second, gone, kept)
  first.click("Merge")
  second.click("Merge")
  expect second.is_visible(refusal) and not first.is_visible(refusal)
  expect_merged(first)
}

test "an entry that another tab has merged can't be merged again" {
  (first, second) = (open_split_desk(), open_second_desk())
  begin_merge(second, "Midlemarch")
  ask_to_merge(first, "Midlemarch", "Middlemarch")
  first.click("Merge")
  expect choices(second) == []
  expect second.is_visible("Another tab has taken this entry out of the shop.")
  second.click(css(".merging button", text: "Cancel"))
  expect not second.is_visible("Merge into another book")
}

test "a half-written card lists the kept entry in the other's place" {
  tab = open_split_desk()
  tab.click(role(:tab, "Cards"))
  tab.type("Reader's name", "Gus Ito")
  for title in ["Midlemarch", "Emma"] { pick(tab, "Loved", title) }

  if each(false, true) { pick(tab, "Gave up on", "Middlemarch") }
  ask_to_merge(tab, "Midlemarch", "Middlemarch")
  tab.click("Merge")
  tab.click(role(:tab, "Cards"))
  expect tab.texts(css(".chip")) == ["Middlemarch ×", "Emma ×"] and not warns_of_a_loss(tab)
  tab.click("File the card")
  expect card_row(tab, "Gus Ito") == ["Middlemarch · Emma", ""]
}

test "a card that another tab is correcting says that it has lost a book, until one is picked" {
  set_time_limit(120s)
  (first, second) = (open_split_desk(), open_second_desk())
  second.click("Correct Cy Diaz's card")
  expect not warns_of_a_loss(second)
  ask_to_merge(first, "Midlemarch", "Middlemarch")
  first.click("Merge")
  expect second.texts(css(".chip")) == ["Emma ×"] and warns_of_a_loss(second)
  pick(second, css("dialog input[aria-label=Loved]"), "Middlemarch")
  expect not warns_of_a_loss(second)
  second.click(css("dialog button", text: "File the card"))
  expect_merged(first)
}

test "a tab that slept through a merge says that it left a book off the card that it filed" {
  is_merged = each(false, true)
  tab = open_split_desk()
  for target in [role(:tab, "Cards"), "Correct Cy Diaz's card"] { tab.click(target) }

  var shop = json.decode<Shop>(saved_shop(tab))
  if is_merged {
    expect shop.merge_books(copy shop, Merge { gone: BookId(3), kept: BookId(2) })
  }

  tab.store(:unsent, "shop", json.encode(shop), is_heard: false)
  tab.click(css("dialog button", text: "File the card"))
  expect tab.screen().contains("A book was left off that card") == is_merged
}

test "a merge that the browser can't save isn't called done, and leaves the saved shop whole" {
  tab = open_split_desk()
  before = saved_shop(tab)
  ask_to_merge(tab, "Midlemarch", "Middlemarch")
  tab.set_storage_full(true)
  tab.click("Merge")
  expect saved_shop(tab) == before and not tab.is_visible("The two entries are merged.")
  tab.reload()
  expect tab.browser_messages() == ["Leave site?"]
}

test "the lock hides both titles, and cancels the question" {
  tab = open_split_desk()
  before = saved_shop(tab)
  ask_to_merge(tab, "Midlemarch", "Middlemarch")
  expect tab.screen().contains("dlemarch") and tab.is_visible(role(:button, "Merge"))
  wait(181s)
  expect not tab.screen().contains("dlemarch") and tab.count(css("dialog")) == 0
  unlock(tab)
  expect totals(tab) == split_totals and saved_shop(tab) == before
  expect not tab.is_visible(role(:button, "Merge"))
    and tab.count(css("dialog:not(.book-dialog)")) == 0
}

test "the question is about the saved entry, and cancelling goes back to its correction" {
  stock = [book(1, "Emma", "Jane Austen"), book(2, "Emma", "Jane Austin")]
  tab = open_shop(Shop("Shop", stock, [Card { ..card("Ann", [2]), id: 3 }]))
  for target in ["Bookseller", role(:tab, "Books")] { tab.click(target) }

  tab.type(css("input[type=search]"), "Austin")
  tab.click("Correct Emma")
  tab.type("Title", "Kim")
  tab.click("Merge into another book")
  pick(tab, "The entry to keep", "emma")
  expect tab.is_visible("Merge “Emma” by Jane Austin into “Emma” by Jane Austen?")
  expect asks_about(tab, "1 card")
  tab.press("escape")
  expect tab.value("Title") == "Kim" and tab.count(css("dialog")) == 1
}

test "a new book can't be merged, and a shop's only book has nothing to merge into" {
  tab = open_shop(shop_of("Shop", ["Emma"], []))
  for target in ["Bookseller", role(:tab, "Books"), "Add a book"] { tab.click(target) }

  expect not tab.is_visible("Merge into another book")
  tab.click("Cancel")
  begin_merge(tab, "Emma")
  expect choices(tab) == [] and tab.is_visible("The shop has no other book.")
}

test "a book that the customer rejected under either title isn't offered after the merge" {
  set_time_limit(120s)
  rejected = each("Dune", "Rebecca", "Hype")
  tab = open_shop(locked_books())
  for label in ["Start from Emma", "Not for me: {rejected}"] { tab.click(label) }

  desk = open_second_desk()
  ask_to_merge(desk, "Dune", "Rebecca")
  desk.click("Merge")
  (offered, pile) = if rejected == "Hype" { ("Rebecca", "Hype") } else { ("Hype", "Rebecca") }
  expect tab.texts(css(".next-book h3")) == [offered] and tab.texts(css(".pile s")) == [pile]
}

test "a trail through the entry that goes ends before it" {
  tab = open_shop(locked_books())
  for label in ["Start from Emma", "Go on to Dune"] { tab.click(label) }

  unlock(tab)
  ask_to_merge(tab, "Dune", "Rebecca")
  for label in ["Merge", "Wander"] { tab.click(label) }

  expect tab.texts(css(".in-hand h1")) == ["Emma"] and not tab.screen().contains("Dune")
}

test "in a large shop, a book beyond the first hundred is found by typing" {
  set_time_limit(120s)
  tab = open_shop(shop_of("Shop", List.filled_by(120, i => "Title {i + 100}"), []))
  tab.click("Bookseller")
  begin_merge(tab, "Title 100")
  hint = "These are the first 100. Type to find the rest."
  expect choices(tab).size == 100 and tab.is_visible(hint)
  tab.type("The entry to keep", "219")
  expect choices(tab) == ["Title 219"] and not tab.is_visible(hint)
}

fn is_on_the_map(tab: BrowserTab, title: Str) -> Bool {
  tab.count(css(".star[data-title='{title}']")) > 0
}

test "in the sample, Dubliners merges into Ulysses, and customers no longer find it" {
  set_time_limit(120s)
  tab = open_tab("/")
  pick(tab, "A book you love", "The Remains of the Day")
  expect is_on_the_map(tab, "Dubliners")
  tab.click("Bookseller")
  begin_merge(tab, "Dubliners")
  expect choices(tab).size == 67
  pick(tab, "The entry to keep", "Ulysses")
  expect asks_about(tab, "20 cards")
  tab.click("Merge")
  expect totals(tab) == ["324", "315", "67 of 67", "348"] and book_row(tab, "Ulysses")[2] == "24"

  tab.click("New customer")
  tab.type("A book you love", "Dubliners")
  expect tab.is_visible("No book by that name has enough readers yet.")
  pick(tab, "A book you love", "The Remains of the Day")
  expect is_on_the_map(tab, "Ulysses") and not is_on_the_map(tab, "Dubliners")
  expect tab.texts(css(".next-book:has([aria-label='Go on to Ulysses']) .readers"))
    == ["6 readers loved both"]
}

test "on a phone, no author is cut off, and Cancel is in sight" {
  set_time_limit(120s)
  tab = open_tab("/")
  tab.resize(390, 800)
  tab.click("Bookseller")
  begin_merge(tab, "Dubliners")
  expect not tab.overflows_horizontally(css(".merging [role=listbox]"))
  expect not tab.overflows_horizontally(css(".merging"))
  button = tab.bounding_box(css(".merging button", text: "Cancel"))
  expect button.y + button.height <= 800.0
}
