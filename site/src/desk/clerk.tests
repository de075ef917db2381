// What the desk's tests do again and again.
import test_tabs { BrowserTab, css }
import ../small_shop { open_shop, pick, small_books }

pub fn open_desk() -> BrowserTab {
  tab = open_shop(small_books())
  tab.click("Bookseller")
  tab
}

pub fn unlock(tab: BrowserTab, code: Str = "4321") {
  tab.click("Bookseller")
  tab.type("Desk code", code)
  tab.click("Unlock")
}

pub fn enter_card(tab: BrowserTab, reader: Str, loved: [Str]) {
  tab.type("Reader's name", reader)
  for title in loved { pick(tab, "Loved", title) }

  tab.click("File the card")
}

pub fn choose_file(tab: BrowserTab, text: Str) {
  tab.add_file("backup.json", "application/json", text.bytes)
  tab.type(css("input[type=file]"), "backup.json")
}

// The cards, the readers, the linked books and the links.
pub fn totals(tab: BrowserTab) -> List<Text> { tab.texts(css(".stats dd")) }

pub fn found_shop(tab: BrowserTab) {
  tab.click("Start your own shop")
  tab.type("Shop's name", "Owl")
  for field in ["Desk code", "The code again"] { tab.type(field, "4321") }

  tab.click("Open the shop")
}
