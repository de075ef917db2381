import json
import test_tabs { BrowserTab, css, open_tab }
import ../rules/fixtures { shop_of }
import ../rules/shop/backups
import ../small_shop { locked_books, open_shop, pick, saved_shop }
import ./clerk {
  choose_file, enter_card, figures, found_shop, open_desk, preview_stack, totals, type_new_code,
  unlock,
}
import ./jobs { Job, begin, changing_jobs, finish, tiny_shop }

with test_tabs

test "a new shop starts with nothing linked, and its third reader makes the first link" {
  tab = open_tab("/")
  tab.click("Start from Piranesi")
  tab.click("Bookseller")
  tab.click("Start your own shop")
  tab.type("Shop's name", "Owl & Inkpot")
  tab.type("Desk code", "4321")
  tab.type("The code again", "4312")
  tab.click("Open the shop")
  expect tab.is_visible("The two codes differ.")
  tab.type("The code again", "4321")
  tab.click("Open the shop")
  expect totals(tab) == ["0", "0", "0 of 68", "0"]

  for reader in ["Ann", "Bo"] { enter_card(tab, reader, ["piranesi", "circe"]) }

  tab.click("Wander")
  expect tab.is_visible("No book leads to another just yet")
  unlock(tab)
  enter_card(tab, "Cy", ["piranesi", "circe", "dune"])
  tab.click("Wander")
  expect tab.count(css(".bookshelf button")) == 2 and tab.is_visible("Owl & Inkpot")

  // To say that there are three regulars, beside a link of three, would give them all away.
  expect tab.texts(css(".lede"))[0].starts_with("The regulars at")
}

test "a shop can start with no books, and a half-written card doesn't come with it" {
  tab = open_tab("/")
  tab.click("Bookseller")
  tab.type("Reader's name", "Ivy")
  tab.click("Start your own shop")
  tab.click("Keep the sample's list of books")
  tab.click("Open the shop")
  expect tab.is_visible("The shop needs a name.")
  tab.type("Shop's name", "Owl")
  tab.click("Open the shop")
  expect tab.is_visible("The code needs 4 characters or more.")
  type_new_code(tab, "4321")
  tab.click("Open the shop")
  expect totals(tab) == ["0", "0", "0 of 0", "0"] and tab.value("Reader's name") == ""
}

test "the first stack in README.md makes a link, as it says" {
  tab = open_tab("/")
  tab.click("Bookseller")
  found_shop(tab, keeps_books: false)
  preview_stack(tab, """
    Ann Orr | Emma | Jane Austen
            | Kim  | Rudyard Kipling
    Bo Chan | Emma
            | Kim
    Cy Diaz | Emma
            | Kim
    """)

  expect figures(tab) == ["3", "0", "3", "1", "2"]
  for label in ["File the stack", "Wander", "Start from Emma"] { tab.click(label) }

  expect tab.texts(css(".next-book h3, .readers")) == ["Kim", "3 readers loved both"]
}

fn two_desks() -> (BrowserTab, BrowserTab) {
  (first, second) = (open_shop(locked_books()), open_tab("/"))
  unlock(first)
  unlock(second)
  first.click("Back room")
  (first, second)
}

test "a card that another tab is correcting isn't left on the sample's open desk" {
  (first, second) = two_desks()
  second.click("Correct Gus 1's card")
  expect second.is_visible("Correct a card")
  for label in ["Erase the shop", "Replace"] { first.click(label) }

  expect second.is_visible("Start your own shop") and not second.is_visible("Correct a card")
}

test "a restore doesn't turn the books on another tab's card into different ones" {
  (first, second) = two_desks()
  pick(second, "Loved", "emma")
  choose_file(first, backups.write(shop_of("Other", ["Jaws"], [])))
  first.click("Replace")
  expect second.texts(css(".chip")) == []
}

test "a tab that still shows the sample can't erase a real shop" {
  tab = open_tab("/")
  tab.click("Bookseller")
  tab.store(:unsent, "shop", json.encode(locked_books()), is_heard: false)
  for label in ["Back room", "Erase the shop", "Replace"] { tab.click(label) }

  expect tab.is_visible("Unlock")
  unlock(tab)
  expect totals(tab)[0] == "35"
}

test "a restore doesn't take a card that was filed while it was asking" {
  (first, second) = two_desks()
  choose_file(first, backups.write(locked_books()))
  expect first.is_visible("Replace this shop's 35 cards with the backup's 35?")
  enter_card(second, "Ivy", ["emma"])
  first.click("Replace")
  expect totals(first)[0] == "36"
  expect first.is_visible("The shop has just changed in another tab, so it wasn't replaced.")
}

test "no job that was begun in one shop changes the next, whether or not its tab has heard" {
  set_time_limit(300s)
  other = open_desk(tiny_shop(), browser: "other")
  replacing = each(Job.all.filter(it => it.kind == :replacing))
  begin(other, replacing)
  finish(other, replacing)

  (job, is_heard) = (each(changing_jobs()), each(true, false))
  tab = open_desk(tiny_shop())
  begin(tab, job)
  tab.store(:unsent, "shop", saved_shop(other), is_heard: is_heard)
  finish(tab, job)
  expect saved_shop(tab) == saved_shop(other) and totals(tab) == totals(other)
  expect tab.count(css("dialog, .chip")) == 0
}
