// What the tests of the customer's screens do again and again.
import test_tabs { BrowserTab, css }
import ../small_shop { pick }

pub fn plan(tab: BrowserTab, from: Str, to: Str) {
  tab.click("Stepping stones")
  pick(tab, "From a book you know", from)
  pick(tab, "To a book you mean to read", to)
}

// The two ends, and any stones between them.
pub fn path_shown(tab: BrowserTab) -> List<Text> { tab.texts(css(".place h2")) }

pub fn pile(tab: BrowserTab) -> List<Text> { tab.texts(css(".pile s")) }
