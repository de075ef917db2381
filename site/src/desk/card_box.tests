import test_tabs { BrowserTab, css }
import ../small_shop { small_books }
import ./clerk { open_desk, totals }

with test_tabs

fn look_up(tab: BrowserTab, words: Str) {
  tab.type(css(".card-box input[type=search]"), words)
  test_tabs.wait(1s)
}

test "the box lists a reader's cards, newest first, and marks the repeats" {
  tab = open_desk(small_books())
  look_up(tab, "bo 2")
  expect tab.texts(css(".titles")) == ["", "Ulysses", "Rebecca · Dubliners · Hype", ""]
  expect tab.texts(css("tr:has(.badge) .titles")) == ["", "Ulysses"]
}

test "a correction changes the counts, unless it's canceled" {
  tab = open_desk(small_books())
  look_up(tab, "cy 1")
  for ending in ["Cancel", "File the card"] {
    tab.click("Correct Cy 1's card")
    tab.click("Remove: Ulysses")
    tab.click(css("dialog button", text: ending))
  }

  expect totals(tab)[0] == "35"
  tab.click("Wander")
  tab.click("Start from Ulysses")
  expect tab.texts(css(".readers")) == ["3 readers loved both", "3 readers loved both"]
}

test "removing a card breaks the link that needed it, and a trail ends there" {
  tab = open_desk(small_books())
  tab.click("Wander")
  tab.click("Start from Dune")
  for title in ["Circe", "Dubliners", "Hype"] { tab.click("Go on to {title}") }

  tab.click("Bookseller")
  look_up(tab, "flo 1")
  tab.click("Remove Flo 1's card")
  tab.click("Cancel")
  expect totals(tab)[0] == "35"
  tab.click("Remove Flo 1's card")
  tab.click(css("dialog button", text: "Remove"))
  expect totals(tab) == ["34", "29", "7 of 8", "11"]

  tab.click("Wander")
  expect tab.texts(css(".trail .name")) == ["Dune", "Circe"]
  tab.click("Go on to Hype")
  expect tab.texts(css(".thread")) == ["4 readers", "6 readers"]
}
