import json
import test_tabs { BrowserTab, css, open_blank_tab, open_tab }
import ./desk/clerk { choose_file, enter_card, found_shop, open_desk, totals, unlock }
import ./desk/jobs { Job, begin, changing_jobs, finish, tiny_shop }
import ./sample/sample
import ./small_shop { locked_books, saved_shop, small_books }

with test_tabs

// A test can't kill the browser, but only this area outlasts that.
test "a filed card is kept where a crash can't take it" {
  tab = open_desk(small_books())
  enter_card(tab, "Ivy", ["emma"])
  expect tab.stored(:unsent, "shop") is some(text) and text.contains("Ivy")
}

test "an earlier version's shop opens, and is moved as soon as there's room" {
  tab = open_blank_tab()
  tab.store(:local, "shop", json.encode(locked_books()).replace(`,"replacements":0`, ""))
  for is_full in [true, false, false] {
    tab.set_storage_full(is_full)
    tab.visit("/")
    unlock(tab)
    expect totals(tab)[0] == "35" and (tab.stored(:local, "shop") is not none) == is_full
  }
}

fn warns(tab: BrowserTab) -> Bool { tab.count(css(".alert", showing: "can't be read")) == 1 }

test "the desk warns of a shop that can't be read until the bookseller starts another" {
  tab = open_tab("/")
  tab.store(:unsent, "shop", "scribble")
  tab.click("Bookseller")
  enter_card(tab, "Ivy", ["piranesi"])
  tab.reload()
  tab.click("Bookseller")
  expect totals(tab)[0] == "325" and warns(tab)

  found_shop(tab)
  tab.reload()
  unlock(tab)
  expect totals(tab)[0] == "0" and not warns(tab)
  expect tab.stored(:unsent, "shop.unread") == "scribble"
}

// Anyone can do this, since the sample's desk is open.
fn meddle(tab: BrowserTab, job: Job) {
  begin(tab, job, shop: sample.shop)
  finish(tab, job)
}

test "no job at the sample's desk clears that warning, or brings one, even in a tab that slept" {
  set_time_limit(300s)
  job = each(changing_jobs().filter(it => it.suits_sample))
  (is_lost, is_heard) = each((true, true), (true, false), (false, true))
  tab = open_tab("/")
  tab.click("Bookseller")
  if is_lost { tab.store(:unsent, "shop", "scribble", is_heard: is_heard) }
  meddle(tab, job)
  expect saved_shop(tab).contains("Heron Lane") and warns(tab) == is_lost
  tab.reload()
  tab.click("Bookseller")
  expect warns(tab) == is_lost
  meddle(tab, :erase)
  expect warns(tab) == is_lost
}

test "a tab that slept with the real shop saves that over the damage, and has nothing to warn of" {
  tab = open_desk(tiny_shop())
  tab.store(:unsent, "shop", "scribble", is_heard: false)
  enter_card(tab, "Ivy", ["emma"])
  tab.reload()
  unlock(tab)
  expect totals(tab)[0] == "2" and not warns(tab)
}

test "the warning doesn't come back with the stand-in's backup, or when the next shop is erased" {
  tab = open_tab("/")
  tab.store(:unsent, "shop", "scribble")
  tab.click("Bookseller")
  meddle(tab, :new_card)
  for label in ["Back room", "Download a backup"] { tab.click(label) }

  found_shop(tab)
  tab.click("Back room")
  choose_file(tab, tab.downloads()[0].text())
  tab.click("Replace")
  expect totals(tab)[0] == "325" and not warns(tab)
  meddle(tab, :erase)
  expect totals(tab)[0] == "324" and not warns(tab)
}
