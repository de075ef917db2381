import json
import test_tabs { BrowserTab, css, role }
import ../rules/fixtures { card, empty_shop, jo_lees_shop, members_stack, plain_stack }
import ../small_shop { saved_shop }
import ./clerk {
  figures, file_stack, open_desk, preview_stack, readers_between, row_of, totals, unlock,
}

with test_tabs

fn cells(tab: BrowserTab, row: Str) -> List<Text> { tab.texts(css("tbody tr:{row} td")) }

test "a stack is previewed, and then filed just as the preview said" {
  tab = open_desk(jo_lees_shop())
  preview_stack(tab, plain_stack.replace("|", each("|", "\t")))
  expect figures(tab) == ["2", "0", "2", "1", "2"] and totals(tab)[0] == "1"
  expect tab.texts(css(".outcome td"))
    == ["Piranesi", "", "Other", "Ulysses", "James Joyce", "Classics"]

  tab.click("File the stack")
  expect totals(tab) == ["3", "3", "2 of 5", "1"] and tab.is_visible("The stack is filed.")
  expect tab.value("A stack of cards") == "" and figures(tab) == []
  tab.reload()
  expect tab.browser_messages() == []
  expect readers_between(tab, "dune", "Emma") == ["3 readers loved both"]
  expect cells(tab, "nth-child(1)")[..3] == ["Cy Diaz", "Ulysses · Emma · Dune", ""]
  expect cells(tab, "nth-child(2)")[..3] == ["Bo Chan", "Dune · Emma · Piranesi", "Ulysses"]
  tab.click(role(:tab, "Books"))
  expect cells(tab, "nth-child(3)")[..3] == ["Piranesi", "", "Other"]
  expect cells(tab, "nth-child(5)")[..3] == ["Ulysses", "James Joyce", "Classics"]
}

test "every mistake is listed with its line, and nothing can be filed" {
  tab = open_desk(jo_lees_shop())
  preview_stack(tab, """
    | Dune
    Bo Chan | Emma | | liked
    Bo Chan | Piranesi
    Cy Diaz | | Jane Austen
    Cy Diaz | Dune | | | Cookery
    """)

  expect tab.texts(css(".mistakes li")) == [
    "Line 1: It has no reader.",
    "Line 2: The verdict has to be “loved” or “gave up”.",
    "Line 4: It has no title.",
    "Line 5: The shop has no such shelf.",
  ]
  expect tab.is_disabled("File the stack") and saved_shop(tab) == json.encode(jo_lees_shop())
}

test "a verdict that's one cell early is a mistake, and is filed as it says once it's moved" {
  tab = open_desk(empty_shop())
  file_stack(tab, "Ann Orr | Emma\n| Ulysses")
  stack = """
    Reader | Title | Verdict
    Bo Chan | Emma
    | Ulysses | gave up
    Cy Diaz | Emma | Loved
    | Ulysses | GAVE UP
    """

  preview_stack(tab, stack)
  expect tab.texts(css(".mistakes li"))
    == [3, 4, 5].map(it => "Line {it}: The verdict goes in the fourth cell, after the author's.")
  expect tab.is_disabled("File the stack")

  file_stack(tab, stack.replace("Ulysses |", "Ulysses | |").replace("Emma |", "Emma | |"))
  expect totals(tab) == ["3", "3", "0 of 2", "0"]
  preview_stack(tab, "Di Fox | Kim | Ann Loved")
  expect tab.texts(css(".outcome td")) == ["Kim", "Ann Loved", "Other"]
  tab.click(role(:tab, "Books"))
  expect row_of(tab, "Emma") == ["", "Other", "3", "0", "0"]
  expect row_of(tab, "Ulysses") == ["", "Other", "1", "2", "0"]
}

test "a stack that has been edited isn't filed until it's previewed again" {
  tab = open_desk(jo_lees_shop())
  preview_stack(tab, "Bo | Kim")
  tab.type("A stack of cards", "Bo | Kim\nCy | Kim")
  expect tab.is_disabled("File the stack")
  expect tab.is_visible("The text has changed, so preview the stack again.")
  for label in ["Preview the stack", "File the stack"] { tab.click(label) }

  expect totals(tab)[0] == "3"
}

test "after another tab's change it needs a fresh preview, whether or not this tab has heard" {
  is_heard = each(true, false)
  tab = open_desk(jo_lees_shop())
  preview_stack(tab, plain_stack)
  var changed = jo_lees_shop()
  expect changed.put_card(card("Bo Chan", [3]))
  tab.store(:unsent, "shop", json.encode(changed), is_heard: is_heard)
  if not is_heard { tab.click("File the stack") }
  expect tab.is_disabled("File the stack") and saved_shop(tab) == json.encode(changed)
  expect tab.is_visible("The shop has changed, so preview the stack again.")

  tab.click("Preview the stack")
  expect figures(tab) == ["2", "0", "1", "1", "2"]
  tab.click("File the stack")
  expect totals(tab) == ["4", "3", "2 of 5", "1"]
}

test "a stack that the browser can't save isn't called filed, and its text stays" {
  tab = open_desk(jo_lees_shop())
  tab.set_storage_full(true)
  file_stack(tab, plain_stack)
  expect not tab.is_visible("The stack is filed.") and tab.value("A stack of cards") == plain_stack
  expect saved_shop(tab) == json.encode(jo_lees_shop())

  tab.set_storage_full(false)
  file_stack(tab, plain_stack)
  tab.reload()
  unlock(tab)
  expect totals(tab) == ["3", "3", "2 of 5", "1"]
}

test "a thousand cards are previewed and filed" {
  set_time_limit(120s)
  tab = open_desk(jo_lees_shop())
  preview_stack(tab, members_stack(1000))
  expect figures(tab) == ["1,000", "0", "1,000", "5,000", "1,007"]
  tab.click("File the stack")
  expect totals(tab) == ["1001", "1001", "1003 of 1010", "5000"]
  expect readers_between(tab, "Title 500", "Title 501") == ["7 readers loved both"]
}

test "the Tab key moves on to a line's next cell" {
  tab = open_desk(jo_lees_shop())
  preview_stack(tab, "Bo")
  tab.press_in("A stack of cards", "tab")
  tab.paste("A stack of cards", "Kim")
  expect tab.value("A stack of cards") == "Bo\tKim"
}

test "the last of many mistakes, or of many new books, can be reached" {
  set_time_limit(120s)
  tab = open_desk(jo_lees_shop())
  preview_stack(tab, "Bo\n".repeat(500))
  expect tab.is_visible("500 mistakes")
  for _ in 0..3 { tab.scroll_by(css(".mistakes"), 0.0, 20_000.0) }

  expect tab.texts(css(".mistakes li")).has("Line 500: It has no title.")
  preview_stack(tab, members_stack(23))
  expect figures(tab)[4] == "30" and not tab.texts(css(".outcome td")).has("Title 9")
  tab.click("Next page")
  expect tab.texts(css(".outcome td")).has("Title 9")
}
