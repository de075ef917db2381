import test_tabs { css, role }
import ../rules/fixtures { empty_shop }
import ../small_shop { pick, small_books }
import ./clerk { figures, file_stack, open_desk, preview_stack, row_of, totals }

with test_tabs

test "the list of books counts readers and not cards" {
  tab = open_desk(small_books())
  tab.click(role(:tab, "Books"))
  expect row_of(tab, "Ulysses") == ["", "Other", "4", "3", "2"]
  expect row_of(tab, "Secret") == ["", "Other", "2", "0", "0"]
}

test "a title that the shop lacks is added without leaving the card" {
  tab = open_desk(small_books())
  tab.type("Reader's name", "Ivy")
  pick(tab, "Loved", "Oops")
  tab.click("Cancel")
  pick(tab, "Gave up on", "Eat, Pray, Love")
  tab.type("Author", "Elizabeth Gilbert")
  tab.type("Shelf", "Nonfiction")
  tab.click("Save the book")
  expect tab.count(css(".chip")) == 1
  tab.click("File the card")
  tab.click(role(:tab, "Books"))
  expect row_of(tab, "Eat, Pray, Love") == ["Elizabeth Gilbert", "Nonfiction", "0", "1", "0"]
  expect totals(tab) == ["36", "31", "7 of 9", "12"]
}

test "a corrected book keeps its links" {
  tab = open_desk(small_books())
  tab.click(role(:tab, "Books"))
  tab.click("Correct Emma")
  tab.type("Title", "dune")
  tab.click("Save the book")
  expect tab.is_visible("The shop already has that book.")
  tab.type("Title", "Persuasion")
  tab.click("anchor")
  tab.click("Save the book")
  expect tab.stored(:unsent, "shop") is some(saved) and saved.contains(`"emblem":"anchor"`)
  tab.click("Wander")
  tab.click("Start from Persuasion")
  expect tab.texts(css(".next-book h3")) == ["Rebecca", "Dune", "Hype"]
}

test "only a book that's on no card can be removed" {
  tab = open_desk(small_books())
  tab.click(role(:tab, "Books"))
  tab.click("Add a book")
  tab.type("Title", "Typo")
  tab.click("Save the book")
  expect totals(tab)[2] == "7 of 9" and not tab.is_visible("Remove Secret")
  tab.click("Remove Typo")
  tab.click(css("dialog button", text: "Remove"))
  expect totals(tab)[2] == "7 of 8"
}

test "a missing author matches any, both on the form and in a stack" {
  set_time_limit(120s)
  tab = open_desk(empty_shop())
  file_stack(tab, "Ann Orr | Emma | Jane Austen\n| Kim")
  for target in [role(:tab, "Books"), "Add a book"] { tab.click(target) }

  for (title, author) in [("Emma", "?"), ("Kim", "Rudyard Kipling"), ("The Kim", "")] {
    tab.type("Title", title)
    tab.type("Author", author)
    tab.click("Save the book")
    expect tab.is_visible("The shop already has that book.") == (title != "The Kim")
  }

  expect tab.count(css("dialog")) == 0 and totals(tab)[2] == "0 of 3"
  preview_stack(tab, "Bo Chan | Emma | ?\n| Kim | Rudyard Kipling")
  expect tab.count(css(".questions")) == 0 and figures(tab) == ["1", "0", "1", "0", "0"]
  for target in ["File the stack", role(:tab, "Books")] { tab.click(target) }

  expect row_of(tab, "Emma") == ["Jane Austen", "Other", "2", "0", "0"]
  expect row_of(tab, "Kim") == ["", "Other", "2", "0", "0"]
}
