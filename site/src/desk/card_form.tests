import test_tabs { BrowserTab, css, open_tab }
import ../rules/fixtures { card, shop_of }
import ../small_shop { open_shop, pick }
import ./clerk { enter_card, open_desk, totals, unlock }

with test_tabs

test "a duplicate card links nothing, and a third reader's card does" {
  tab = open_desk()
  expect totals(tab) == ["35", "30", "7 of 8", "12"]
  tab.type("Reader's name", " gus-0")
  expect tab.has_text(css(".repeat"), "Gus 0 already has 2 cards.")
  enter_card(tab, " gus-0", ["emma", "secret"])
  expect totals(tab) == ["36", "30", "7 of 8", "12"] and tab.is_visible("The card is filed.")
  expect tab.value("Reader's name") == "" and tab.is_focused("Reader's name")

  enter_card(tab, "Ivy", ["emma", "secret"])
  expect totals(tab) == ["37", "31", "8 of 8", "13"]
  expect tab.is_visible("The card is filed. It made 1 new link.")
  tab.reload()
  tab.click("Start from Secret")
  expect tab.texts(css(".readers")) == ["3 readers loved both"]
}

test "a card with a mistake isn't filed, and is kept while a customer is served" {
  tab = open_desk()
  tab.click("File the card")
  expect tab.is_visible("A card needs a name, so that its reader only counts once.")
  enter_card(tab, "Ivy", [])
  expect tab.is_visible("List at least one book.")
  pick(tab, "Gave up on", "dune")
  enter_card(tab, "Ivy", ["dune"])
  expect tab.is_visible("A book can't be both loved and given up on.") and totals(tab)[0] == "35"

  tab.click("Wander")
  tab.click("Bookseller")
  expect tab.value("Reader's name") == "Ivy" and tab.count(css(".chip")) == 2
}

test "a title that was typed and never picked isn't silently left off the card" {
  tab = open_desk()
  tab.type("Reader's name", "Ivy")
  pick(tab, "Loved", "emma")
  tab.type("Loved", "dun")
  tab.press("escape")
  tab.click("File the card")
  expect totals(tab)[0] == "35" and tab.is_visible("Pick a book for “dun”, or clear it.")
}

test "two tabs can both enter cards, and neither loses the other's" {
  (first, second) = (open_desk(), open_tab("/"))
  second.click("Bookseller")
  second.type("Reader's name", "Jo")
  enter_card(first, "Ivy", ["emma"])
  enter_card(second, "Jo", ["dune"])
  expect totals(first)[..2] == ["37", "32"] and totals(second) == totals(first)
}

test "a card that the browser can't save isn't called filed, and isn't lost" {
  tab = open_desk()
  tab.set_storage_full(true)
  enter_card(tab, "Ivy", ["emma"])
  expect not tab.is_visible("The card is filed.")
  tab.set_storage_full(false)
  enter_card(tab, "Jo", ["emma"])
  tab.reload()
  tab.click("Bookseller")
  expect totals(tab)[0] == "37"
}

fn open_desk_with(readers: [Str]) -> BrowserTab {
  cards = readers.map(it => card(it, [1, 2]))
  tab = open_shop(shop_of("Shop", ["Dune", "Emma"], cards, code: "4321"))
  unlock(tab)
  tab
}

// The readers that the desk is asking about.
fn asked(tab: BrowserTab) -> List<Text> { tab.texts(css(".like-names li")) }

fn answer(tab: BrowserTab, label: Str) { tab.click(css(".like-names button", text: label)) }

test "one regular who signs in three ways makes no link" {
  tab = open_desk_with([])
  enter_card(tab, "Jo Lee", ["dune", "emma"])
  expect asked(tab) == []
  for name in ["Lee, Jo", "J. Lee"] {
    enter_card(tab, name, ["dune", "emma"])
    expect asked(tab) == ["Jo Lee"]
    answer(tab, "Jo Lee")
    expect tab.value("Reader's name") == "" and tab.is_focused("Reader's name")
  }

  expect totals(tab) == ["3", "1", "0 of 2", "0"]
  expect tab.count(css("tbody tr", showing: "Jo Lee")) == 3
}
