import json
import test_tabs { BrowserTab, css, open_tab, role }
import ../rules/fixtures { Damage, Loose, book, spoil }
import ../rules/shop/backups
import ../rules/shop/shops { unsaved }
import ../small_shop { locked_books, pick, small_books }
import ./clerk { choose_file, enter_card, open_desk, totals, type_new_code, unlock }
import ./jobs

with test_tabs

fn open_back_room() -> BrowserTab {
  tab = open_desk(locked_books())
  enter_card(tab, "Ivy", ["emma"])
  tab.click("Back room")
  tab
}

test "restoring a backup asks first, and leaves the desk's lock as it was" {
  tab = open_back_room()
  tab.click("Download a backup")
  downloaded = tab.downloads()[0].text()
  expect backups.restore(small_books(), downloaded) is some(backup) and backup.cards.size == 36
  choose_file(tab, backups.write(small_books()))
  expect tab.is_visible("Replace this shop's 36 cards with the backup's 35?")
  tab.click("Replace")
  expect totals(tab)[0] == "35"
  tab.reload()
  tab.click("Bookseller")
  expect tab.is_visible("Unlock")
}

test "a file that isn't a backup changes nothing" {
  tab = open_back_room()
  choose_file(tab, "Dear diary")
  expect tab.is_visible("That file isn't a sound backup, so nothing has changed.")
  expect totals(tab)[0] == "36"
}

test "changing the code keeps the cards" {
  tab = open_back_room()
  tab.click("Change them")
  type_new_code(tab, "9999")
  tab.click("Save")
  tab.click("Wander")
  unlock(tab)
  expect tab.is_visible("That isn't the code.")
  unlock(tab, "9999")
  expect totals(tab)[0] == "36" and tab.is_visible("Small Books")
}

test "erasing the shop asks first, and brings back the sample" {
  tab = open_back_room()
  for (answer, cards) in [("Cancel", "36"), ("Replace", "324")] {
    tab.click("Erase the shop")
    tab.click(answer)
    expect totals(tab)[0] == cards
  }
}

test "the desk says when the saved shop can't be read" {
  tab = open_tab("/")
  tab.store(:unsent, "shop", "scribble")
  tab.click("Bookseller")
  expect tab.has_text(css(".alert"), "can't be read")
}

// The tab was asleep while another removed the book Typo, so it still offers that one.
fn open_stale_desk() -> BrowserTab {
  var shop = locked_books()
  _ = shop.put_book(book(unsaved, "Typo"))
  tab = open_desk(shop)
  pick(tab, "Loved", "typo")
  shop.remove_book(shop.books[shop.books.size - 1].id)
  tab.store(:unsent, "shop", json.encode(shop), is_heard: false)
  tab
}

test "a card from a tab that missed a book's removal doesn't spoil the backup" {
  tab = open_stale_desk()
  enter_card(tab, "Ivy", ["emma"])
  tab.click("Back room")
  tab.click("Download a backup")
  choose_file(tab, tab.downloads()[0].text())
  expect tab.is_visible("Replace this shop's 36 cards with the backup's 36?")
}

test "a card whose only book has just been removed is handed back" {
  tab = open_stale_desk()
  enter_card(tab, "Ivy", [])
  expect totals(tab)[0] == "35" and not tab.is_visible("The card is filed.")
  expect tab.is_visible("List at least one book.") and tab.value("Reader's name") == "Ivy"
}

test "the back room says whose card would spoil a backup, until it's filed again" {
  tab = open_tab("/")
  tab.store(:unsent, "shop", json.encode(jobs.tiny_shop()).replace("[1,2]", "[1,9]"))
  unlock(tab)
  tab.click("Back room")
  expect tab.count(css(".alert", showing: "Gus")) == 1
  for target in [role(:tab, "Cards"), "Correct Gus's card"] { tab.click(target) }

  jobs.finish(tab, :correction)
  tab.click("Back room")
  expect tab.count(css(".alert")) == 0
}

test "whatever is wrong with the saved shop, no bad backup is offered without a warning" {
  set_time_limit(120s)
  var shop = json.decode<Loose>(backups.write(small_books()))
  spoil(edit shop, each(Damage.all))
  tab = open_tab("/")
  tab.store(:unsent, "shop", json.encode(shop))
  for label in ["Bookseller", "Back room", "Download a backup"] { tab.click(label) }

  is_refused = backups.restore(small_books(), tab.downloads()[0].text()) is none
  expect is_refused == (tab.count(css(".alert", showing: "can't be restored")) == 1)
}
