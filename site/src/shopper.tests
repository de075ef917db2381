// Generated shops, and a customer who does things in them at random.
import random { Rng }
import test_tabs { BrowserTab, css, wait }
import ./rules/fixtures { card, club, shop_of, strung_out_cards }
import ./rules/shop/shops { Shop }

pub const book_count = 16

// No title is part of another.
pub fn title_of(number: Int) -> Text { "Tale{number.zero_pad(2)}" }

pub fn number_of(title: Str) -> Int { title[4..].to_int() else panic("not a generated title") }

// Every name begins with "Patron". The last two books just miss being linked: one has two fans on
// three cards, and several readers gave up on the other.
pub fn any_shop(edit rng: Rng) -> Shop {
  var cards = strung_out_cards(edit rng, book_count - 2)
  cards += club("Patron A", 2, [1, book_count - 1]) + [card("Patron A 0", [1, book_count - 1])]
  cards += club("Patron B", 9, [1], [book_count])
  cards += rng.sample(cards, 10)
  shop_of("Any Books", List.filled_by(book_count, i => title_of(i + 1)), cards, code: "4321")
}

// This counts the names on the cards, and uses none of the page's rules.
pub fn shared_readers(shop: Shop, first: Int, second: Int) -> Int {
  fans(shop, first).intersection(fans(shop, second)).size
}

fn fans(shop: Shop, number: Int) -> Set<Text> {
  Set.of(shop.cards.filter(it => it.loved.any(id => Int(id) == number)).map(it => it.reader))
}

pub fn linked_to(shop: Shop, number: Int) -> List<Int> {
  shop.books
    .map(it => Int(it.id))
    .filter(it => it != number and shared_readers(shop, number, it) >= 3)
}

pub type Deed =
  | started(Text)
  | went_on(Text)
  | went_back(Text)
  | cleared_trail
  | rejected(Text)
  | brought_back(Text)
  | chose_familiar(Text)
  | chose_daunting(Text)
  | left
  | looked_around

// Does one of the things that the screen allows, and says which.
pub fn do_something(tab: BrowserTab, edit rng: Rng) -> Deed {
  wait(1s)  // Two quick presses in one place would be taken for a double click.
  loop {
    if attempt(tab, edit rng) is some(deed) { return deed }
  }
}

fn attempt(tab: BrowserTab, edit rng: Rng) -> Deed? {
  match rng.below(40) {
    0..=5 => :started(try search(tab, edit rng, "A book you love"))
    6..=11 => :went_on(try press_one(tab, edit rng, ".next-book h3", "Go on to"))
    12 => :went_back(try press_one(tab, edit rng, ".stop:not([aria-current]) .name", "Go back to"))
    13..=20 => :rejected(try press_one(tab, edit rng, ".next-book h3, .stone h2", "Not for me:"))
    21 => :brought_back(try press_one(tab, edit rng, ".pile s", "Bring back"))
    22..=23 => :chose_familiar(try search(tab, edit rng, "From a book you know"))
    24..=28 => :chose_daunting(try search(tab, edit rng, "To a book you mean to read"))
    29 => press(tab, "New trail", :cleared_trail)
    30 if rng.chance(0.5) => press(tab, "New customer", :left)
    31..=32 => press(tab, try rng.choice(tab.texts(css(".segmented button"))), :looked_around)
    33..=34 => {
      tab.reload()
      :looked_around
    }
    else => press(
      tab,
      if tab.count(css(".stones")) == 0 { "Stepping stones" } else { "Wander" },
      :looked_around,
    )
  }
}

fn press(tab: BrowserTab, label: Str, deed: Deed) -> Deed? {
  if tab.count(css("button", text: label)) == 0 { return none }
  tab.click(css("button", text: label))
  deed
}

// Presses the button for one of the books whose titles the selector finds.
fn press_one(tab: BrowserTab, edit rng: Rng, selector: Str, label: Str) -> Text? {
  title = try rng.choice(tab.texts(css(selector)))
  tab.click("{label} {title}")
  title
}

// Types just a book's number, so that its title only shows if the page gives it away.
fn search(tab: BrowserTab, edit rng: Rng, field: Str) -> Text? {
  if tab.count(css("input[aria-label='{field}']")) == 0 { return none }
  number = 1 + rng.below(book_count)
  tab.type(field, number.zero_pad(2))
  is_found = tab.count(css("[role=option]", showing: title_of(number))) > 0
  tab.press(if is_found { "enter" } else { "escape" })
  if tab.is_visible("Bring it back") {
    tab.press("escape")
    return none
  }

  if is_found { title_of(number) } else { none }
}
