import json
import test_tabs { BrowserTab, css, role, wait }
import ../rules/fixtures { card, jo_lees_shop, plain_stack }
import ../rules/shop/shops { Shop }
import ../small_shop { pick, saved_shop }
import ./clerk {
  enter_card, figures, file_stack, open_desk, preview_stack, take_back, totals, unlock,
}

with test_tabs

fn is_offered(tab: BrowserTab) -> Bool { tab.is_visible("Take back the stack") }

test "a stack can be taken back after the lock, filed again, and then only adds what's new" {
  set_time_limit(120s)
  tab = open_desk(jo_lees_shop())
  expect not is_offered(tab)
  file_stack(tab, plain_stack)
  expect tab.is_visible("The last stack added 2 cards and 2 books.")
  tab.click("Lock the desk")
  expect not is_offered(tab)
  unlock(tab)
  take_back(tab)
  expect totals(tab) == ["1", "1", "0 of 3", "0"] and not is_offered(tab)
  saved = json.decode<Shop>(saved_shop(tab))
  expect saved.books == jo_lees_shop().books and saved.cards == jo_lees_shop().cards

  file_stack(tab, plain_stack)
  preview_stack(tab, plain_stack)
  expect figures(tab) == ["0", "2", "0", "0", "0"]
  preview_stack(tab, "{plain_stack}\n| The Hobbit")
  expect figures(tab) == ["1", "1", "0", "0", "0"]
  tab.click("File the stack")
  expect totals(tab)[..2] == ["4", "3"]
    and tab.is_visible("The last stack added 1 card and 0 books.")
  tab.click(role(:tab, "Cards"))
  enter_card(tab, "Ivy", ["emma"])
  expect not is_offered(tab)
}

test "filing the same stack again changes nothing, so the first can still be taken back" {
  tab = open_desk(jo_lees_shop())
  file_stack(tab, plain_stack)
  before = saved_shop(tab)
  file_stack(tab, plain_stack)
  expect saved_shop(tab) == before and tab.is_visible("The box already had all of that.")
  take_back(tab)
  expect totals(tab)[0] == "1"
}

test "the stack stays if the question is declined, or left until the desk locks" {
  tab = open_desk(jo_lees_shop())
  file_stack(tab, plain_stack)
  for label in ["Take back the stack", "Cancel", "Take back the stack"] { tab.click(label) }

  expect tab.is_visible("Take back the stack's 2 cards and 2 books?")
  wait(181s)
  expect tab.count(css("dialog")) == 0
  unlock(tab)
  expect totals(tab)[0] == "3" and tab.count(css("dialog")) == 0 and is_offered(tab)
  tab.reload()
  unlock(tab)
  expect totals(tab)[0] == "3" and not is_offered(tab)
}

test "taking back never takes a card that another tab filed while it was asking" {
  is_heard = each(true, false)
  tab = open_desk(jo_lees_shop())
  file_stack(tab, plain_stack)
  filed = saved_shop(tab)
  tab.click("Take back the stack")
  var changed = json.decode<Shop>(filed)
  expect changed.put_card(card("Ivy", [1]))
  tab.store(:unsent, "shop", json.encode(changed), is_heard: is_heard)
  if not is_heard { tab.click("Take it back") }
  expect saved_shop(tab) == json.encode(changed) and totals(tab)[0] == "4"
  expect tab.count(css("dialog")) == 0 and not is_offered(tab)

  tab.store(:unsent, "shop", filed)
  expect totals(tab)[0] == "3" and not is_offered(tab)
}

test "a book that's taken back is left off a half-written card, and no later book gets its place" {
  tab = open_desk(jo_lees_shop())
  file_stack(tab, "Bo | Kim")
  tab.click(role(:tab, "Cards"))
  pick(tab, "Loved", "kim")
  expect tab.texts(css(".chip")) == ["Kim ×"]
  take_back(tab)
  file_stack(tab, "Bo | She")
  tab.click(role(:tab, "Cards"))
  expect tab.texts(css(".chip")) == []
}
