// What's offered wherever a book is picked by typing, and which of those Enter takes.
import test_tabs { BrowserTab, css, role }
import ./desk/clerk { begin_merge, file_stack, open_desk, unlock }
import ./rules/fixtures { empty_shop }
import ./small_shop { pick }

with test_tabs

fn open_short_titles() -> BrowserTab {
  tab = open_desk(empty_shop())
  titles = "It\n| I, Tituba\n| Ada\n| A Dance with Dragons"
  file_stack(tab, "Ann Orr | {titles}\nBo Chan | {titles}\nCy Diaz | {titles}")
  tab
}

fn offers(tab: BrowserTab, field: Str, typed: Str) -> List<Text> {
  tab.type(field, typed)
  tab.texts(css("[role=option]"))
}

test "a card gets the books whose titles were typed" {
  tab = open_short_titles()
  tab.click(role(:tab, "Cards"))
  field = each("Loved", "Gave up on")
  for typed in ["it", "Ada"] { pick(tab, field, typed) }

  expect tab.texts(css(".chip")) == ["It ×", "Ada ×"]
}

test "a customer starts from the book whose title they typed" {
  tab = open_short_titles()
  tab.click("Wander")
  expect offers(tab, "A book you love", "Tit")[0] == "I, Tituba"
  expect offers(tab, "A book you love", "It") == ["It", "I, Tituba", "A Dance with Dragons"]
  tab.press("enter")
  expect tab.texts(css(".trail .name")) == ["It"]
}

test "the entry to keep in a merge is the one whose title was typed" {
  tab = open_short_titles()
  begin_merge(tab, "A Dance with Dragons")
  pick(tab, "The entry to keep", "it")
  expect tab.is_visible("Merge “A Dance with Dragons” into “It”?")
}

test "a search or a card offers the first forty matches, and a merge offers more" {
  set_time_limit(120s)
  titles = List.filled_by(45, i => "Tale {101 + i}")
  tab = open_desk(empty_shop())
  cards = ["Ann Orr", "Bo Chan", "Cy Diaz"].map(it => "{it} | {titles.join("\n| ")}")
  file_stack(tab, cards.join("\n"))
  tab.click("Wander")
  expect offers(tab, "A book you love", "Tale") == titles[..40]

  unlock(tab)
  expect offers(tab, "Loved", "Tale") == titles[..40] + ["Add “Tale” as a new book"]
  tab.press("escape")
  begin_merge(tab, "Tale 101")
  expect tab.texts(css(".merging [role=option]")) == titles[1..]
}
