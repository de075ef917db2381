import test_tabs { BrowserTab, css, open_tab }
import ../rules/fixtures { club, shop_of }
import ../small_shop { open_shop, pick, small_books, small_titles }
import ./patron { path_shown, plan }

with test_tabs

fn has_counts(tab: BrowserTab, counts: [Int]) -> Bool {
  tab.texts(css(".hop .readers")) == counts.map(count => "{count} readers loved both")
}

test "a path sets out from the customer's favorite, with the exact count on each step" {
  tab = open_shop(small_books())
  tab.click("Start from Emma")
  tab.click("Stepping stones")
  expect tab.is_visible("Now choose where you'd like to end up.")
  tab.click(css(".bank-choice:last-child button", text: "Ulysses"))
  expect tab.is_visible("2 stepping stones will get you there.")
  expect path_shown(tab) == ["Emma", "Rebecca", "Dubliners", "Ulysses"]
    and has_counts(tab, [6, 5, 4])
  expect tab.texts(css(".put-off")) == ["3 regulars gave up on it"]
}

test "each rejected stone is gone round, until there's no way left" {
  tab = open_shop(small_books())
  plan(tab, "emma", "ulysses")
  tab.click("Not for me: Rebecca")
  expect path_shown(tab) == ["Emma", "Dune", "Circe", "Dubliners", "Ulysses"]
  expect has_counts(tab, [4, 4, 3, 4])
  tab.click("Not for me: Circe")
  expect path_shown(tab) == ["Emma", "Hype", "Dubliners", "Ulysses"]
    and has_counts(tab, [12, 12, 4])
  tab.click("1 stone")
  expect path_shown(tab) == ["Emma", "Hype", "Ulysses"] and has_counts(tab, [12, 4])
  expect tab.is_visible("1 stepping stone will get you there, but it takes a leap.")
  tab.click("Not for me: Hype")
  expect tab.is_visible("Every way there goes through a book that you've rejected.")
  expect path_shown(tab) == ["Emma", "Ulysses"] and has_counts(tab, [])
  tab.click("Bring back Rebecca")
  expect path_shown(tab) == ["Emma", "Rebecca", "Dubliners", "Ulysses"]
}

test "a book that was rejected while wandering isn't a stone, until there's a new customer" {
  tab = open_shop(small_books())
  tab.click("Start from Emma")
  tab.click("Not for me: Rebecca")
  plan(tab, "emma", "ulysses")
  expect path_shown(tab) == ["Emma", "Dune", "Circe", "Dubliners", "Ulysses"]
  tab.click("New customer")
  plan(tab, "emma", "ulysses")
  expect path_shown(tab) == ["Emma", "Rebecca", "Dubliners", "Ulysses"]
}

test "rejecting a stone takes it off the trail too, and says so" {
  tab = open_shop(small_books())
  tab.click("Start from Emma")
  tab.click("Go on to Rebecca")
  plan(tab, "emma", "ulysses")
  tab.click("Not for me: Rebecca")
  expect tab.is_visible("Your trail now ends before Rebecca.")
  tab.click("Wander")
  expect tab.texts(css(".trail .name")) == ["Emma"]
}

test "the gentlest path comes first, and a shorter one can be chosen" {
  cards = club("a", 6, [1, 2]) + club("b", 6, [2, 3]) + club("c", 4, [1, 3]) + club("d", 84, [7])
  tab = open_shop(shop_of("Shop", small_titles, cards))
  plan(tab, "emma", "dubliners")
  expect tab.is_visible("1 stepping stone will get you there.") and has_counts(tab, [6, 6])
  tab.click("0 stones")
  expect tab.is_visible("You can go straight there.") and has_counts(tab, [4])
}

test "a stone says how many fans of the book before gave up on it" {
  cards = small_books().cards + club("Joycean", 5, [4, 9])
  tab = open_shop(shop_of("Shop", small_titles + ["Wake"], cards))
  plan(tab, "dubliners", "wake")
  expect path_shown(tab) == ["Dubliners", "Ulysses", "Wake"] and has_counts(tab, [4, 5])
  expect tab.texts(css(".put-off")) == ["3 who loved the one before gave up on it"]
}

test "the page says when the ends are the same book, or aren't joined at all" {
  cards = small_books().cards + club("Islander", 3, [9, 10])
  tab = open_shop(shop_of("Shop", small_titles + ["Island", "Atoll"], cards))
  plan(tab, "emma", "emma")
  expect tab.is_visible("You're there already. Choose two different books.")
  pick(tab, "To a book you mean to read", "island")
  expect tab.has_text(css(".verdict"), "don't join these two") and has_counts(tab, [])
}

test "naming a rejected book as one end doesn't quietly make it a stone again" {
  tab = open_shop(small_books())
  plan(tab, "emma", "ulysses")
  tab.click("Not for me: Rebecca")
  pick(tab, "From a book you know", "rebecca")
  tab.press("escape")
  pick(tab, "From a book you know", "emma")
  expect path_shown(tab) == ["Emma", "Dune", "Circe", "Dubliners", "Ulysses"]
}

test "a rejected book can be chosen by name, once the customer has said to bring it back" {
  (screen, field, place) = each(
    ("New trail", "A book you love", "h1"),
    ("Stepping stones", "From a book you know", ".near h2"),
    ("Stepping stones", "To a book you mean to read", ".far h2"),
  )
  tab = open_shop(small_books())
  for label in ["Start from Emma", "Not for me: Rebecca", screen] { tab.click(label) }

  pick(tab, field, "rebecca")
  expect tab.is_visible("You said that Rebecca isn't for you. Bring it back?")
  tab.click("Bring it back")
  expect tab.texts(css(place)) == ["Rebecca"] and tab.count(css(".pile")) == 0
}

test "in the sample, a shorter path stays chosen until an end is picked again" {
  set_time_limit(120s)
  tab = open_tab("/")
  tab.click("Stepping stones")
  pick(tab, "From a book you know", "Pride and Prejudice")
  expect not tab.is_visible("Print")
  pick(tab, "To a book you mean to read", "Ulysses")
  stones: List<Text> = ["The Remains of the Day", "Dubliners", "The Odyssey"]
  expect tab.texts(css(".stone h2")) == stones and has_counts(tab, [10, 6, 9, 9])
  expect tab.is_visible("Print")

  tab.click("2 stones")
  for _ in 0..2 {
    expect tab.texts(css(".stone h2")) == stones[..2] and has_counts(tab, [10, 6, 7])
    for screen in ["Wander", "Stepping stones"] { tab.click(screen) }
  }

  pick(tab, "To a book you mean to read", "Ulysses")
  expect tab.texts(css(".stone h2")) == stones
}
