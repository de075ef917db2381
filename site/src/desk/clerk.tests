// What the desk's tests do again and again.
import test_tabs { BrowserTab, css }
import ../rules/fixtures { jo_lees_shop }
import ../small_shop { open_shop, pick, small_books }

pub fn open_desk() -> BrowserTab {
  tab = open_shop(small_books())
  tab.click("Bookseller")
  tab
}

pub fn unlock(tab: BrowserTab, code: Str = "4321") {
  tab.click("Bookseller")
  tab.type("Desk code", code)
  tab.click("Unlock")
}

pub fn enter_card(tab: BrowserTab, reader: Str, loved: [Str]) {
  tab.type("Reader's name", reader)
  for title in loved { pick(tab, "Loved", title) }

  tab.click("File the card")
}

pub fn preview_stack(tab: BrowserTab, text: Str) {
  tab.click("Paste a stack")
  tab.type("A stack of cards", "")
  tab.paste("A stack of cards", text)
  tab.click("Preview the stack")
}

pub fn file_stack(tab: BrowserTab, text: Str) {
  preview_stack(tab, text)
  tab.click("File the stack")
}

// The cards to file and to skip, and the new readers, links and books.
pub fn figures(tab: BrowserTab) -> List<Text> { tab.texts(css(".figures dd")) }

pub fn open_jo_lees_desk() -> BrowserTab {
  tab = open_shop(jo_lees_shop())
  unlock(tab)
  tab
}

// Asks a customer's screen, and comes back to the desk.
pub fn readers_between(tab: BrowserTab, from: Str, to: Str) -> List<Text> {
  tab.click("New customer")
  pick(tab, "A book you love", from)
  counts = tab.texts(css(".next-book:has([aria-label='Go on to {to}']) .readers"))
  unlock(tab)
  counts
}

pub fn choose_file(tab: BrowserTab, text: Str) {
  tab.add_file("backup.json", "application/json", text.bytes)
  tab.type(css("input[type=file]"), "backup.json")
}

// The cards, the readers, the linked books and the links.
pub fn totals(tab: BrowserTab) -> List<Text> { tab.texts(css(".stats dd")) }

pub fn found_shop(tab: BrowserTab) {
  tab.click("Start your own shop")
  tab.type("Shop's name", "Owl")
  for field in ["Desk code", "The code again"] { tab.type(field, "4321") }

  tab.click("Open the shop")
}
