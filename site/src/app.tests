import test_tabs { BrowserTab, css, open_tab }
import ./small_shop { locked_books, open_shop, pick, small_books }

with test_tabs

fn tour(tab: BrowserTab) {
  tab.click("Start from Emma")
  tab.click("Go on to Rebecca")
  tab.click("Plan a path from here")
  pick(tab, "To a book you mean to read", "ulysses")
  expect tab.texts(css(".place h2")) == ["Rebecca", "Dubliners", "Ulysses"]
  tab.click("Bookseller")
}

test "no screen that a customer can reach names a reader, or a book that only two listed" {
  shop = locked_books()
  secrets = shop.cards.map(card => card.reader) + ["Secret"]
  tab = open_shop(shop)
  always(() => not tells(tab.screen(), secrets), () => tour(tab))

  tab.type("Desk code", "4321")
  tab.click("Unlock")
  expect tells(tab.screen(), secrets)
}

fn tells(screen: Str, secrets: [Text]) -> Bool { secrets.any(secret => screen.contains(secret)) }

test "every screen fits a small phone" {
  set_time_limit(120s)
  tab = open_tab("/")
  tab.resize(340, 700)
  moby_dick = css("button", text: "Moby-Dick")
  for target in [
    "Wander",
    "Start from Jane Eyre",
    "Stepping stones",
    moby_dick,
    "Bookseller",
    "Paste a stack",
    "Back room",
  ] {
    tab.click(target)
    expect not tab.overflows_horizontally(css("html"))
  }
}

test "pressing things at random breaks nothing" {
  set_time_limit(120s)
  tab = open_shop(small_books())
  tab.run_random_steps(120)
}
