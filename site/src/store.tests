import json
import test_tabs { BrowserTab, css, open_blank_tab, open_tab }
import ./desk/clerk { enter_card, found_shop, open_desk, totals, unlock }
import ./small_shop { locked_books }

with test_tabs

// A test can't kill the browser, but only this area outlasts that.
test "a filed card is kept where a crash can't take it" {
  tab = open_desk()
  enter_card(tab, "Ivy", ["emma"])
  expect tab.stored(:unsent, "shop") is some(text) and text.contains("Ivy")
}

test "an earlier version's shop opens, and is moved as soon as there's room" {
  tab = open_blank_tab()
  tab.store(:local, "shop", json.encode(locked_books()).replace(`,"replacements":0`, ""))
  for is_full in [true, false, false] {
    tab.set_storage_full(is_full)
    tab.visit("/")
    unlock(tab)
    expect totals(tab)[0] == "35" and (tab.stored(:local, "shop") is not none) == is_full
  }
}

fn warns(tab: BrowserTab) -> Bool { tab.count(css(".alert", showing: "can't be read")) == 1 }

test "the desk warns of a shop that can't be read until the bookseller starts another" {
  tab = open_tab("/")
  tab.store(:unsent, "shop", "scribble")
  tab.click("Bookseller")
  enter_card(tab, "Ivy", ["piranesi"])
  tab.reload()
  tab.click("Bookseller")
  expect totals(tab)[0] == "325" and warns(tab)

  found_shop(tab)
  tab.reload()
  unlock(tab)
  expect totals(tab)[0] == "0" and not warns(tab)
  expect tab.stored(:unsent, "shop.unread") == "scribble"
}
