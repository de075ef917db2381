import json
import test_tabs { BrowserTab, css, open_tab, wait }
import ../rules/fixtures { card, shop_of }
import ../rules/shop/shops { Shop }
import ../small_shop { pick, saved_shop, small_books }
import ./clerk { enter_card, open_desk, totals, unlock }

with test_tabs

test "a duplicate card links nothing, and a third reader's card does" {
  tab = open_desk(small_books())
  expect totals(tab) == ["35", "30", "7 of 8", "12"]
  tab.type("Reader's name", " gus-0")
  expect tab.has_text(css(".repeat"), "Gus 0 already has 2 cards.")
  enter_card(tab, " gus-0", ["emma", "secret"])
  expect totals(tab) == ["36", "30", "7 of 8", "12"] and tab.is_visible("The card is filed.")
  expect tab.value("Reader's name") == "" and tab.is_focused("Reader's name")

  enter_card(tab, "Ivy", ["emma", "secret"])
  expect totals(tab) == ["37", "31", "8 of 8", "13"]
  expect tab.is_visible("The card is filed. It made 1 new link.")
  tab.reload()
  tab.click("Start from Secret")
  expect tab.texts(css(".readers")) == ["3 readers loved both"]
}

test "a card with a mistake isn't filed, and is kept while a customer is served" {
  tab = open_desk(small_books())
  tab.click("File the card")
  expect tab.is_visible("A card needs a name, so that its reader only counts once.")
  enter_card(tab, "Ivy", [])
  expect tab.is_visible("List at least one book.")
  pick(tab, "Gave up on", "dune")
  enter_card(tab, "Ivy", ["dune"])
  expect tab.is_visible("A book can't be both loved and given up on.") and totals(tab)[0] == "35"

  tab.click("Wander")
  tab.click("Bookseller")
  expect tab.value("Reader's name") == "Ivy" and tab.count(css(".chip")) == 2
}

test "a title that was typed and never picked isn't silently left off the card" {
  tab = open_desk(small_books())
  tab.type("Reader's name", "Ivy")
  pick(tab, "Loved", "emma")
  tab.type("Loved", "dun")
  tab.press("escape")
  tab.click("File the card")
  expect totals(tab)[0] == "35" and tab.is_visible("Pick a book for “dun”, or clear it.")
}

test "two tabs can both enter cards, and neither loses the other's" {
  (first, second) = (open_desk(small_books()), open_tab("/"))
  second.click("Bookseller")
  second.type("Reader's name", "Jo")
  enter_card(first, "Ivy", ["emma"])
  enter_card(second, "Jo", ["dune"])
  expect totals(first)[..2] == ["37", "32"] and totals(second) == totals(first)
}

test "a card that the browser can't save isn't called filed, and isn't lost" {
  tab = open_desk(small_books())
  tab.set_storage_full(true)
  enter_card(tab, "Ivy", ["emma"])
  expect not tab.is_visible("The card is filed.")
  tab.set_storage_full(false)
  enter_card(tab, "Jo", ["emma"])
  tab.reload()
  tab.click("Bookseller")
  expect totals(tab)[0] == "37"
}

fn shop_with(readers: [Str]) -> Shop {
  shop_of("Shop", ["Dune", "Emma"], readers.map(it => card(it, [1, 2])), code: "4321")
}

// The readers that the desk is asking about.
fn asked(tab: BrowserTab) -> List<Text> { tab.texts(css(".like-names li")) }

fn answer(tab: BrowserTab, label: Str) { tab.click(css(".like-names button", text: label)) }

test "one regular who signs in three ways makes no link" {
  tab = open_desk(shop_with([]))
  enter_card(tab, "Jo Lee", ["dune", "emma"])
  expect asked(tab) == []
  for name in ["Lee, Jo", "J. Lee"] {
    enter_card(tab, name, ["dune", "emma"])
    expect asked(tab) == ["Jo Lee"]
    answer(tab, "Jo Lee")
    expect tab.value("Reader's name") == "" and tab.is_focused("Reader's name")
  }

  expect totals(tab) == ["3", "1", "0 of 2", "0"]
  expect tab.count(css("tbody tr", showing: "Jo Lee")) == 3
}

test "the bookseller can cancel, or say that it's someone else, who isn't asked about again" {
  tab = open_desk(shop_with(["Jo Lee", "Jim Lee"]))
  enter_card(tab, "J.Lee", ["dune", "emma"])
  expect asked(tab) == ["Jo Lee", "Jim Lee"]
  answer(tab, "Cancel")
  expect totals(tab)[0] == "2" and tab.value("Reader's name") == "J.Lee"
  expect tab.texts(css(".chip")) == ["Dune ×", "Emma ×"]

  tab.click("File the card")
  answer(tab, "Someone else")
  expect totals(tab)[..2] == ["3", "3"] and tab.count(css("tbody tr", showing: "J.Lee")) == 1
  expect readers_of_the_link(tab) == ["3 readers loved both"]

  unlock(tab)
  enter_card(tab, "j lee", ["dune", "emma"])
  expect asked(tab) == [] and totals(tab)[..2] == ["4", "3"]
  expect readers_of_the_link(tab) == ["3 readers loved both"]
}

fn readers_of_the_link(tab: BrowserTab) -> List<Text> {
  for label in ["New customer", "Start from Dune"] { tab.click(label) }

  tab.texts(css(".readers"))
}

test "the desk asks about like names, and no others" {
  (name, like): (Text, List<Text>) = each(
    ("LEE JO", ["Jo Lee"]),
    ("Jo L.", ["Jo Lee"]),
    ("ONeil, Zoe", ["Zoë O'Neil"]),
    ("Jo", []),
    ("Joe Lee", []),
    ("Jo A. Lee", []),
    ("Member 1", []),
  )

  tab = open_desk(shop_with(["Jo Lee", "Member 12", "Zoë O'Neil"]))
  enter_card(tab, name, ["dune"])
  expect asked(tab) == like and totals(tab)[0] == if like.is_empty() { "4" } else { "3" }
}

fn correct_name(tab: BrowserTab, was: Str, name: Str) {
  tab.click("Correct {was}'s card")
  tab.type(css("dialog label input"), name)
  tab.click(css("dialog button", text: "File the card"))
}

test "a correction is asked about too, and the lock leaves its question unanswered" {
  tab = open_desk(shop_with(["Jo Lee", "Bo Chan"]))
  correct_name(tab, "Jo Lee", "Lee, Jo")
  expect tab.count(css("dialog")) == 0
  correct_name(tab, "Bo Chan", "J. Lee")
  expect asked(tab) == ["Lee, Jo"]

  before = saved_shop(tab)
  wait(181s)
  expect not tab.screen().contains("Lee") and not tab.screen().contains("Chan")
  unlock(tab)
  expect saved_shop(tab) == before and before.contains("Bo Chan") and asked(tab) == []

  tab.click(css("dialog button", text: "File the card"))
  answer(tab, "Lee, Jo")
  expect totals(tab)[..2] == ["2", "1"] and tab.count(css("dialog")) == 0
}

test "keys that close the question file nothing, and leave the correction open" {
  tab = open_desk(shop_with(["Jo Lee", "Bo Chan"]))
  correct_name(tab, "Bo Chan", "J. Lee")
  tab.press(each("enter", "escape"))
  expect asked(tab) == [] and tab.value(css("dialog label input")) == "J. Lee"
  expect saved_shop(tab).contains("Bo Chan")
}

test "an answer doesn't cover a reader that another tab has filed meanwhile" {
  tab = open_desk(shop_with(["Jo Lee"]))
  enter_card(tab, "J. Lee", ["dune"])
  tab.store(
    :unsent,
    "shop",
    json.encode(shop_with(["Jo Lee", "Jim Lee"])),
    is_heard: each(true, false),
  )
  answer(tab, "Someone else")
  expect asked(tab) == ["Jo Lee", "Jim Lee"] and totals(tab)[0] == "2"
}

test "choosing a name that another tab has since corrected doesn't bring it back" {
  tab = open_desk(shop_with(["Jo Lee"]))
  enter_card(tab, "J. Lee", ["dune"])
  tab.store(:unsent, "shop", json.encode(shop_with(["Lee, Jo"])), is_heard: each(true, false))
  answer(tab, "Jo Lee")
  expect asked(tab) == ["Lee, Jo"] and totals(tab)[0] == "1"
}

test "for a name that's in the box, the desk advises something that makes another" {
  tab = open_desk(shop_with(["Dana"]))
  tab.type("Reader's name", "Dan A.")
  expect tab.has_text(css(".repeat"), "If this is someone else, add a surname or a number.")
}

test "the new card's form advises entering several at a sitting" {
  expect open_desk(small_books()).is_visible("For privacy, enter several cards at a sitting.")
}

test "correcting a card that another tab has removed files it again, and asks as a new one would" {
  tab = open_desk(shop_with(["Jim Lee", "J. Lee"]))
  tab.click("Correct J. Lee's card")
  tab.store(:unsent, "shop", json.encode(shop_with(["Jim Lee"])), is_heard: each(true, false))
  tab.click(css("dialog button", text: "File the card"))
  expect asked(tab) == ["Jim Lee"]
  answer(tab, "Someone else")
  expect totals(tab)[..2] == ["2", "2"]
}
