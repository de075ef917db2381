import test_tabs { css, open_tab }
import ./clerk { enter_card, totals, unlock }

with test_tabs

test "a new shop starts with nothing linked, and its third reader makes the first link" {
  tab = open_tab("/")
  tab.click("Start from Piranesi")
  tab.click("Bookseller")
  tab.click("Start your own shop")
  tab.type("Shop's name", "Owl & Inkpot")
  tab.type("Desk code", "4321")
  tab.type("The code again", "4312")
  tab.click("Open the shop")
  expect tab.is_visible("The two codes differ.")
  tab.type("The code again", "4321")
  tab.click("Open the shop")
  expect totals(tab) == ["0", "0", "0 of 68", "0"]

  for reader in ["Ann", "Bo"] { enter_card(tab, reader, ["piranesi", "circe"]) }

  tab.click("Wander")
  expect tab.is_visible("No book leads to another just yet")
  unlock(tab)
  enter_card(tab, "Cy", ["piranesi", "circe", "dune"])
  tab.click("Wander")
  expect tab.count(css(".bookshelf button")) == 2 and tab.is_visible("Owl & Inkpot")

  // To say that there are three regulars, beside a link of three, would give them all away.
  expect tab.texts(css(".lede"))[0].starts_with("The regulars at")
}

test "a shop can start with no books, and a half-written card doesn't come with it" {
  tab = open_tab("/")
  tab.click("Bookseller")
  tab.type("Reader's name", "Ivy")
  tab.click("Start your own shop")
  tab.click("Keep the sample's list of books")
  tab.click("Open the shop")
  expect tab.is_visible("The shop needs a name.")
  tab.type("Shop's name", "Owl")
  tab.click("Open the shop")
  expect tab.is_visible("The code needs 4 characters or more.")
  for field in ["Desk code", "The code again"] { tab.type(field, "4321") }

  tab.click("Open the shop")
  expect totals(tab) == ["0", "0", "0 of 0", "0"] and tab.value("Reader's name") == ""
}
