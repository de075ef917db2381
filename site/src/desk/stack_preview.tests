import test_tabs { BrowserTab, css, role }
import ../rules/fixtures { jo_lees_shop, plain_stack }
import ./clerk {
  enter_card, figures, open_desk, open_second_desk, preview_stack, readers_between, totals, unlock,
}

with test_tabs

fn unanswered(tab: BrowserTab) -> List<Text> { tab.texts(css(".questions .open p")) }

fn choices(tab: BrowserTab, subject: Str) -> List<Text> {
  tab.texts(css("[aria-label='{subject}'] button"))
}

fn answer(tab: BrowserTab, subject: Str, choice: Str) {
  tab.click(css("[aria-label='{subject}'] button", text: choice))
}

const like_names = "Lee, Jo | Dune\n| Emma\nBo Chan | Dune\n| Emma\nB. Chan | Dune\n| Emma"

test "the desk asks about each like name, and an answer can be changed" {
  tab = open_desk(jo_lees_shop())
  preview_stack(tab, like_names)
  expect unanswered(tab) == ["Line 1: Lee, Jo", "Line 5: B. Chan"]
  expect choices(tab, "Lee, Jo") == ["Jo Lee", "Someone else"]
  expect choices(tab, "B. Chan") == ["Bo Chan", "Someone else"]
  answer(tab, "Lee, Jo", "Jo Lee")
  expect tab.is_disabled("File the stack") and figures(tab) == []
  answer(tab, "B. Chan", "Bo Chan")
  expect figures(tab) == ["1", "1", "1", "0", "0"]
  expect tab.texts(css(".questions [aria-pressed=true]")) == ["Jo Lee", "Bo Chan"]

  for name in ["Lee, Jo", "B. Chan"] { answer(tab, name, "Someone else") }

  expect figures(tab) == ["3", "0", "3", "1", "0"]
  tab.click("File the stack")
  expect readers_between(tab, "dune", "Emma") == ["4 readers loved both"]
}

test "the answers outlast the lock, and end once the stack is filed" {
  tab = open_desk(jo_lees_shop())
  preview_stack(tab, like_names)
  answer(tab, "Lee, Jo", "Jo Lee")
  tab.click("Lock the desk")
  unlock(tab)
  tab.click("Preview the stack")
  expect unanswered(tab) == ["Line 5: B. Chan"]
  answer(tab, "B. Chan", "Bo Chan")
  tab.click("File the stack")

  preview_stack(tab, like_names)
  expect unanswered(tab) == ["Line 1: Lee, Jo", "Line 5: B. Chan"]
  answer(tab, "Lee, Jo", "Jo Lee")
  answer(tab, "B. Chan", "Bo Chan")
  expect figures(tab) == ["0", "2", "0", "0", "0"]
}

test "the desk asks about each like title, and not again once a line is mended" {
  stack =
    "Bo Chan | Hobbit\nCy Diaz | The Hobbit | Tolkien\nDi Fox | Emma | Kaoru Mori\nEd Gray | Emma"
  subjects = ["Hobbit", "The Hobbit, by Tolkien", "Emma, by Kaoru Mori"]
  tab = open_desk(jo_lees_shop())
  preview_stack(tab, stack)
  expect unanswered(tab) == List.filled_by(3, i => "Line {i + 1}: {subjects[i]}")
  expect tab.count(css(".mistakes")) == 0
  for subject in subjects[..2] { answer(tab, subject, "The Hobbit, by J.R.R. Tolkien") }

  answer(tab, subjects[2], "A different book")
  expect tab.texts(css(".mistakes li"))
    == ["Line 4: Several books have this title, so it needs an author."]
  expect tab.is_disabled("File the stack")

  preview_stack(tab, "{stack} | Jane Austen")
  expect unanswered(tab) == [] and figures(tab) == ["4", "0", "4", "0", "1"]
  tab.click("File the stack")
  tab.click(role(:tab, "Books"))
  expect tab.texts(css("tbody td:is(:nth-child(2), :nth-child(4))"))
      .chunks(2)
      .map(it => it.join(" "))
    == ["Frank Herbert 1", "Jane Austen 2", "Kaoru Mori 1", "J.R.R. Tolkien 2"]
}

test "a like name that another tab files meanwhile is asked about before the stack is filed" {
  tab = open_desk(jo_lees_shop())
  preview_stack(tab, plain_stack)
  expect tab.screen().contains("Bo Chan")
  tab.click("Lock the desk")
  expect ["Chan", "Diaz", "Piranesi"].all(it => not tab.screen().contains(it))
  unlock(tab)
  expect tab.value("A stack of cards") == plain_stack
  tab.click("Preview the stack")

  other = open_second_desk()
  enter_card(other, "Chan, Bo", ["dune"])
  expect tab.is_disabled("File the stack")
  tab.click("Preview the stack")
  expect tab.is_disabled("File the stack")
    and choices(tab, "Bo Chan") == ["Chan, Bo", "Someone else"]
  answer(tab, "Bo Chan", "Chan, Bo")
  tab.click("File the stack")
  expect totals(tab)[..2] == ["4", "3"] and totals(other) == totals(tab)
}
