// What the desk's tests do again and again.
import test_tabs { BrowserTab, css, open_tab, role }
import ../rules/shop/shops { Shop }
import ../small_shop { open_shop, pick }

pub fn open_desk(shop: Shop, browser: Str = "tab") -> BrowserTab {
  tab = open_shop(shop, browser: browser)
  if shop.code is some(code) { unlock(tab, code) } else { tab.click("Bookseller") }
  tab
}

// Opens the same shop's desk in another tab.
pub fn open_second_desk() -> BrowserTab {
  tab = open_tab("/")
  unlock(tab)
  tab
}

pub fn unlock(tab: BrowserTab, code: Str = "4321") {
  tab.click("Bookseller")
  tab.type("Desk code", code)
  tab.click("Unlock")
}

pub fn enter_card(tab: BrowserTab, reader: Str, loved: [Str]) {
  tab.type("Reader's name", reader)
  for title in loved { pick(tab, "Loved", title) }

  tab.click("File the card")
}

pub fn preview_stack(tab: BrowserTab, text: Str) {
  tab.click("Paste a stack")
  tab.type("A stack of cards", "")
  tab.paste("A stack of cards", text)
  tab.click("Preview the stack")
}

pub fn file_stack(tab: BrowserTab, text: Str) {
  preview_stack(tab, text)
  tab.click("File the stack")
}

pub fn take_back(tab: BrowserTab) {
  for label in ["Take back the stack", "Take it back"] { tab.click(label) }
}

// The cards to file and to skip, and the new readers, links and books.
pub fn figures(tab: BrowserTab) -> List<Text> { tab.texts(css(".figures dd")) }

// Asks a customer's screen, and comes back to the desk.
pub fn readers_between(tab: BrowserTab, from: Str, to: Str) -> List<Text> {
  tab.click("New customer")
  pick(tab, "A book you love", from)
  counts = tab.texts(css(".next-book:has([aria-label='Go on to {to}']) .readers"))
  unlock(tab)
  counts
}

pub fn choose_file(tab: BrowserTab, text: Str) {
  tab.add_file("backup.json", "application/json", text.bytes)
  tab.type(css("input[type=file]"), "backup.json")
}

// The cards, the readers, the linked books and the links.
pub fn totals(tab: BrowserTab) -> List<Text> { tab.texts(css(".stats dd")) }

// A book's author, shelf, fans, readers who gave up, and links.
pub fn row_of(tab: BrowserTab, title: Str) -> List<Text> {
  copy tab.texts(css("tr:has([aria-label='Correct {title}']) > *"))[1..6]
}

pub fn look_up_book(tab: BrowserTab, words: Str) {
  tab.click(role(:tab, "Books"))
  tab.type(css("input[type=search]"), words)
}

// Goes as far as the list of entries to keep.
pub fn begin_merge(tab: BrowserTab, gone: Str) {
  look_up_book(tab, gone)
  tab.click("Correct {gone}")
  tab.click("Merge into another book")
}

// Goes as far as the question.
pub fn ask_to_merge(tab: BrowserTab, gone: Str, kept: Str) {
  begin_merge(tab, gone)
  pick(tab, "The entry to keep", kept)
}

pub fn type_new_code(tab: BrowserTab, code: Str) {
  for field in ["Desk code", "The code again"] { tab.type(field, code) }
}

pub fn found_shop(tab: BrowserTab, keeps_books: Bool = true) {
  tab.click("Start your own shop")
  if not keeps_books { tab.click("Keep the sample's list of books") }
  tab.type("Shop's name", "Owl")
  type_new_code(tab, "4321")
  tab.click("Open the shop")
}
