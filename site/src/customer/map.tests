import test_tabs { BrowserTab, css, open_tab, wait }
import ../rules/fixtures { club, shop_of }
import ../small_shop { open_shop, pick, small_books }
import ./patron { path_shown, pile, plan }

with test_tabs

fn dot(title: Str) -> Text { css("[data-title='{title}'] .dot") }

// Whether the gold lines run from each of these books' dots to the next one's.
fn draws_route(tab: BrowserTab, titles: [Str]) -> Bool {
  for i in 1..titles.size {
    (from, to) = (dot(titles[i - 1]), dot(titles[i]))
    ends = [("x1", from, "cx"), ("y1", from, "cy"), ("x2", to, "cx"), ("y2", to, "cy")]
    tests = ends.map(((end, star, center)) => "[{end}='{tab.attribute(star, center) else ""}']")
    if tab.count(css(".taken line{tests.join("")}")) != 1 { return false }
  }

  tab.count(css(".taken")) == titles.size - 1 and tab.count(css(".star.lit")) == titles.size
}

test "the map starts a trail, follows it, and plans a path to a far-off book" {
  tab = open_shop(small_books())
  expect tab.count(css(".star")) == 7 and tab.count(dot("Secret")) == 0
  tab.click(dot("Emma"))
  tab.click(dot("Dune"))
  tab.click(dot("Circe"))
  expect draws_route(tab, ["Emma", "Dune", "Circe"])
  tab.click(dot("Emma"))
  expect draws_route(tab, ["Emma"])
  tab.click(dot("Ulysses"))
  expect tab.is_visible("2 stepping stones will get you there.")
  expect draws_route(tab, ["Emma", "Rebecca", "Dubliners", "Ulysses"])
  expect tab.texts(css(".tally")) == ["6", "5", "4"]
}

test "pressing a rejected book asks, and steps on to it if it's brought back" {
  set_time_limit(120s)
  tab = open_tab("/")
  tab.resize(each(1280, 390), 800)
  pick(tab, "A book you love", "pride and prejudice")
  tab.click("Not for me: Jane Eyre")
  before = tab.stored(:local, "visit")
  tab.click(dot("Jane Eyre"))
  expect tab.is_visible("You said that Jane Eyre isn't for you. Bring it back?")
  tab.click("Cancel")
  expect tab.stored(:local, "visit") == before and pile(tab) == ["Jane Eyre"]

  for target in [dot("Jane Eyre"), "Bring it back"] { tab.click(target) }

  expect tab.texts(css(".trail .name")) == ["Pride and Prejudice", "Jane Eyre"]
  expect tab.count(css(".pile")) == 0
}

test "a book that's brought back on the other maps starts a trail, or ends a path" {
  (screen, place) = each(("New trail", "h1"), ("Stepping stones", ".far h2"))
  tab = open_shop(small_books())
  for target in [
    "Start from Emma",
    "Not for me: Rebecca",
    screen,
    dot("Rebecca"),
    "Bring it back",
  ] {
    tab.click(target)
  }

  expect tab.texts(css(place)) == ["Rebecca"]
}

test "no count on the map touches a title or a dot" {
  set_time_limit(120s)
  tab = open_tab("/")
  tab.resize(each(1280, 390), 800)
  plan(tab, "pride and prejudice", "ulysses")
  expect tab.texts(css(".tally")) == ["10", "6", "9", "9"]
  others = tab.bounding_boxes(css(".star text, .star circle"))
  expect others.size > 2 * 68
  for count in tab.bounding_boxes(css(".tally")) { expect not others.any(it => it.overlaps(count)) }
}

// In pixels on the screen, where the map is scaled to fit its frame.
fn size_of(tab: BrowserTab, title: Str) -> F64 {
  size = tab.attribute(css("[data-title='{title}'] text:first-of-type"), "font-size") else ""
  view_box = tab.attribute(css(".sky"), "viewBox") else ""
  units = view_box.words().list()[2].to_float() else panic("no width")
  (size.to_float() else panic("no size")) * tab.bounding_box(css(".sky")).width / units
}

fn expect_readable(tab: BrowserTab, titles: [Text]) {
  sky = tab.bounding_box(css(".sky"))
  for title in titles {
    expect 11.0 <= size_of(tab, title) < 14.0
    others = tab.bounding_boxes(css(".star:not([data-title='{title}']) text, .tally"))
    for line in tab.bounding_boxes(css("[data-title='{title}'] text")) {
      expect line.height >= 11.0 and not others.any(it => it.overlaps(line))
      expect sky.x <= line.x and line.x + line.width <= sky.x + sky.width
      expect sky.y <= line.y and line.y + line.height <= sky.y + sky.height
    }
  }
}

test "a path's titles can be read on any screen, and give way to the others as the map zooms in" {
  set_time_limit(120s)
  tab = open_tab("/")
  tab.resize(390, 800)
  plan(tab, "pride and prejudice", "ulysses")
  titles = path_shown(tab)
  expect titles.size == 5
  for width in [390, 1600, 1000, 340] {
    tab.resize(width, 800)
    expect_readable(tab, titles)
  }

  expect tab.count(css(".star:has(text)")) < 68
  for _ in 0..2 {
    tab.click("Zoom in")
    wait(1s)
  }

  expect tab.count(css(".star:has(text)")) == 68 and size_of(tab, "Ulysses") < 14.0
}

test "a trail's titles can be read among 300 books" {
  set_time_limit(120s)
  titles = List.filled_by(300, i => "The Long Tale Number {i + 1}")
  cards = List.filled_by(299, i => club("Club {i} no.", 3, [i + 1, i + 2])).flat_map(it => it)
  tab = open_shop(shop_of("Shop", titles, cards))
  pick(tab, "A book you love", titles[149])
  for title in titles[150..156] {
    wait(1s)
    tab.click("Go on to {title}")
  }

  for width in [1280, 390] {
    tab.resize(width, 800)
    expect_readable(tab, titles[149..156])
    expect not tab.bounding_box("Zoom in").overlaps(tab.bounding_box(css(".sky")))
  }
}
