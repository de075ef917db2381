// A shop for page tests, small enough that its figures can be worked out by hand.
//
//     Emma -6- Rebecca -5- Dubliners -4- Ulysses
//       \                   /
//        4- Dune -4- Circe -3
//
// All 30 readers love Hype, and two love Secret. Three who love Dubliners gave up on Ulysses.
import json
import test_tabs { BrowserTab, open_tab }
import ./rules/fixtures { card, club, shop_of }
import ./rules/shop/shops { Shop }

pub const small_titles: List<Text> = [
  "Emma", "Rebecca", "Dubliners", "Ulysses", "Dune", "Circe", "Hype", "Secret",
]

pub fn small_books(code: Text? = none) -> Shop {
  cards = club("Ann", 6, [1, 2, 7])
    + club("Bo", 5, [2, 3, 7])
    + club("Cy", 4, [3, 4, 7])
    + club("Di", 4, [1, 5, 7])
    + club("Ed", 4, [5, 6, 7])
    + club("Flo", 3, [6, 3, 7])
    + club("Gus", 2, [1, 8, 7])
    + club("Hal", 2, [7])
    + club("Bo", 3, [], [4])
    + [card("GUS 0", [1, 8, 7]), card("ann 1", [1, 2, 7])]

  shop_of("Small Books", small_titles, cards, code: code)
}

pub fn locked_books() -> Shop { small_books(code: "4321") }

pub fn open_shop(shop: Shop, browser: Str = "tab") -> BrowserTab {
  tab = open_tab("/", browser: browser)
  tab.store(:unsent, "shop", json.encode(shop))
  tab.reload()
  tab
}

pub fn saved_shop(tab: BrowserTab) -> Text { tab.stored(:unsent, "shop") else "" }

// Types in a field that offers books, and takes the first.
pub fn pick(tab: BrowserTab, field: Str, words: Str) {
  tab.type(field, words)
  tab.press("enter")
}
