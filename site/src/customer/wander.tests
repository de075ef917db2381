import test_tabs { BrowserTab, css, open_tab }
import ../sample/sample
import ../small_shop { open_shop, small_books }

with test_tabs

fn start_from(title: Str) -> BrowserTab {
  tab = open_shop(small_books())
  tab.click("Start from {title}")
  tab
}

test "each suggestion has its exact count, and the bestseller comes last with the most" {
  tab = start_from("Emma")
  expect tab.texts(css(".next-book h3")) == ["Rebecca", "Dune", "Hype"]
  expect tab.texts(css(".readers")) == [6, 4, 12].map(count => "{count} readers loved both")
  expect tab.texts(css(".meter")) == ["Loose link", "Loose link", "Faint link"]
  expect tab.count(css(".meter .lit")) == 2 + 2 + 1
  expect tab.texts(css(".next-book:has(.badge) h3")) == ["Hype"]
}

test "the trail shows each step's readers, outlasts a reload, and can be walked back" {
  tab = start_from("Emma")
  tab.click("Go on to Rebecca")
  tab.click("Go on to Dubliners")
  tab.reload()
  expect tab.texts(css(".trail .name")) == ["Emma", "Rebecca", "Dubliners"]
  expect tab.texts(css(".thread")) == ["6 readers", "5 readers"]
  expect tab.texts(css(".next-book h3")) == ["Ulysses", "Circe", "Hype"]
  expect tab.texts(css(".put-off")) == ["3 who loved Dubliners gave up on it"]
  expect tab.texts(css(".echoes")) == ["Also linked to Rebecca (11 readers), Emma (12 readers)"]

  tab.click("Go back to Rebecca")
  expect tab.texts(css("h1")) == ["Rebecca"] and tab.is_focused(css("h1"))
  expect tab.texts(css(".thread")) == ["6 readers"]
  tab.click("New trail")
  expect tab.is_visible("Start from Emma")
}

test "the same book leads to different ones, depending on the way there" {
  tab = start_from("Emma")
  tab.click("Go on to Hype")
  expect tab.texts(css(".next-book h3")) == ["Rebecca", "Dune", "Dubliners", "Circe", "Ulysses"]
  tab.click("New trail")
  tab.click("Start from Dune")
  tab.click("Go on to Hype")
  expect tab.texts(css(".next-book h3")) == ["Circe", "Emma", "Dubliners", "Rebecca", "Ulysses"]
}

test "a dead end says so" {
  tab = start_from("Hype")
  tab.click("Go on to Dubliners")
  tab.click("Go on to Ulysses")
  expect tab.count(css(".next-book")) == 0 and tab.has_text(css(".empty"), "nowhere new")
}

fn sample_fans(title: Str) -> Set<Text> {
  Set.of(sample.shop.cards.filter(it => it.loved.has(sample.id_of(title))).map(it => it.reader))
}

test "a suggestion names two of its links with the trail, and counts the rest" {
  tab = start_from("Emma")
  for title in ["Rebecca", "Dubliners", "Ulysses"] { tab.click("Go on to {title}") }

  expect tab.texts(css(".echoes"))
    == ["Also linked to Dubliners (12 readers), Rebecca (11 readers) and 1 more on your trail"]
}

test "the page owns up to the bestsellers that it passed over, and can show them" {
  tab = open_tab("/")
  tab.click("Start from Piranesi")
  expect tab.count(css(".next-book")) == 6 and tab.count(css(".badge")) == 0
  for title in ["The Midnight Library", "Lessons in Chemistry"] {
    shared = sample_fans("Piranesi").intersection(sample_fans(title)).size
    expect tab.count(css(".passed-over", showing: "{title} shares {shared} readers,")) == 1
  }

  tab.click("Show all 13")
  expect tab.count(css(".next-book")) == 13 and tab.count(css(".badge")) == 2
  expect tab.count(css(".passed-over")) == 0
}

test "a rejected book stays away on every trail, until it's brought back" {
  tab = start_from("Emma")
  tab.click("Not for me: Rebecca")
  expect tab.texts(css(".next-book h3")) == ["Dune", "Hype"]
  tab.click("New trail")
  tab.reload()
  expect not tab.is_visible("Start from Rebecca")
  tab.click("Start from Dubliners")
  expect tab.texts(css(".next-book h3")) == ["Ulysses", "Circe", "Hype"]
  tab.click("Bring back Rebecca")
  expect tab.texts(css(".next-book h3")) == ["Ulysses", "Rebecca", "Circe", "Hype"]
}

test "a double click rejects one book, or takes one step" {
  tab = start_from("Emma")
  expect tab.bounding_box("Go on to Dune").width > 0.0  // Asking this moves the test to Chromium.
  tab.double_click("Not for me: Rebecca")
  expect tab.texts(css(".pile s")) == ["Rebecca"]
  tab.double_click("Go on to Dune")
  expect tab.texts(css(".trail .name")) == ["Emma", "Dune"]
}
