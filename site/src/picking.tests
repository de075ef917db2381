// Wherever a book is picked by typing, Enter takes the one whose whole title was typed.
import test_tabs { BrowserTab, css, role }
import ./desk/clerk { begin_merge, file_stack, open_desk }
import ./rules/fixtures { empty_shop }
import ./small_shop { pick }

with test_tabs

fn open_short_titles() -> BrowserTab {
  tab = open_desk(empty_shop())
  titles = "It\n| I, Tituba\n| Ada\n| A Dance with Dragons"
  file_stack(tab, "Ann Orr | {titles}\nBo Chan | {titles}\nCy Diaz | {titles}")
  tab
}

fn offers(tab: BrowserTab, field: Str, typed: Str) -> List<Text> {
  tab.type(field, typed)
  tab.texts(css("[role=option]"))
}

test "a card gets the books whose titles were typed" {
  tab = open_short_titles()
  tab.click(role(:tab, "Cards"))
  field = each("Loved", "Gave up on")
  for typed in ["it", "Ada"] { pick(tab, field, typed) }

  expect tab.texts(css(".chip")) == ["It ×", "Ada ×"]
}

test "a customer starts from the book whose title they typed" {
  tab = open_short_titles()
  tab.click("Wander")
  expect offers(tab, "A book you love", "Tit")[0] == "I, Tituba"
  expect offers(tab, "A book you love", "It") == ["It", "I, Tituba", "A Dance with Dragons"]
  tab.press("enter")
  expect tab.texts(css(".trail .name")) == ["It"]
}

test "the entry to keep in a merge is the one whose title was typed" {
  tab = open_short_titles()
  begin_merge(tab, "A Dance with Dragons")
  pick(tab, "The entry to keep", "it")
  expect tab.is_visible("Merge “A Dance with Dragons” into “It”?")
}
