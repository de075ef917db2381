import test_tabs { css, open_tab }
import ../rules/fixtures { club, shop_of }
import ../small_shop { open_shop, pick, small_books }

with test_tabs

test "a first visit opens on the sample shop, with a shelf to start from" {
  tab = open_tab("/")
  expect tab.has_text(css(".lede"), "The regulars at Heron Lane Books")
  expect tab.count(css(".bookshelf button")) == 8
}

test "the welcome names the shop, and a search starts a trail" {
  tab = open_shop(small_books())
  expect tab.texts(css(".lede"))[0].starts_with("The regulars at Small Books")
  pick(tab, "A book you love", "reb")
  expect tab.texts(css("h1")) == ["Rebecca"]
}

test "a book that only two readers listed can't be found, though it's on three cards" {
  tab = open_shop(small_books())
  expect tab.is_visible("Start from Emma") and not tab.is_visible("Start from Secret")
  tab.type("A book you love", "secret")
  expect tab.is_visible("No book by that name has enough readers yet.")
}

test "a new customer doesn't find the last one's search" {
  tab = open_shop(shop_of("Shop", ["Emma", "Lolita"], club("Ann", 3, [1, 2])))
  tab.type("A book you love", "loli")
  expect tab.count(css("[role=option]", showing: "Lolita")) == 1
  tab.click("New customer")
  expect tab.value("A book you love") == "" and tab.texts(css("[role=option]")) == []
}
