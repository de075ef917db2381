// Whatever has happened, a customer sees no reader's name and no book that isn't linked.
import json
import random
import test_tabs { BrowserTab, css, open_tab, role, wait }
import ./customer/patron { path_shown }
import ./desk/clerk { open_desk, preview_stack, unlock }
import ./desk/jobs { Job }
import ./rules/fixtures { card, club, shop_of }
import ./rules/shop/books { Book, BookId }
import ./rules/shop/shops { Shop }
import ./shopper { any_shop, book_count, do_something, linked_to }
import ./small_shop { locked_books, open_shop, pick, small_books, small_titles }

with test_tabs

// It also looks at what only a screen reader or a tooltip would give.
fn tells(tab: BrowserTab, secrets: [Text]) -> Bool {
  attributes = ["aria-label", "placeholder", "title", "data-tip", "data-title"]
  selectors = secrets.flat_map(secret => attributes.map(name => "[{name}*='{secret}' i]"))
  screen = tab.screen().lower_ascii()
  secrets.any(secret => screen.contains(secret.lower_ascii()))
    or tab.count(css(selectors.join(", "))) > 0
}

fn tour(tab: BrowserTab) {
  tab.click("Start from Emma")
  tab.click("Go on to Rebecca")
  tab.click("Plan a path from here")
  pick(tab, "To a book you mean to read", "ulysses")
  expect path_shown(tab) == ["Rebecca", "Dubliners", "Ulysses"]
  tab.click("Bookseller")
}

test "no screen that a customer can reach names a reader, or a book that only two listed" {
  shop = locked_books()
  secrets = shop.cards.map(card => card.reader) + ["Secret"]
  tab = open_shop(shop)
  always(() => not tells(tab, secrets), () => tour(tab))

  tab.type("Desk code", "4321")
  tab.click("Unlock")
  expect tells(tab, secrets)
}

fn is_unlinked(shop: Shop, book: Book) -> Bool { linked_to(shop, Int(book.id)).is_empty() }

// A shop that differs in all that customers aren't to know: who the readers are, the order and the
// number of their cards, the order in which those brought the books in, what the unlinked books
// are, and who loves one of those.
fn disguised(shop: Shop) -> Shop {
  var cards = shop.cards.reversed() + shop.cards
  for i, edit card in cards {
    card.id = i + 1
    card.reader = "Other {card.reader}"
    card.loved = card.loved.reversed().filter(it => it != BookId(book_count - 1))
  }

  cards[0].loved.push(BookId(book_count - 1))
  stock = shop.books.map(it => {
    if is_unlinked(shop, it) { Book { ..it, title: "Other {it.title}", shelf: :crime } } else { it }
  })

  for edit card in cards {
    card.loved = card.loved.map(renumbered)
    card.gave_up = card.gave_up.map(renumbered)
  }

  reordered = stock.reversed().map(it => Book { ..it, id: renumbered(it.id) })
  Shop(shop.name, reordered, cards, code: shop.code)
}

fn renumbered(id: BookId) -> BookId { BookId(book_count + 1 - Int(id)) }

fn bindings(tab: BrowserTab) -> List<List<Text>> {
  List.filled_by(4, binding => tab.texts(css(".binding-{binding} .title")))
}

test "whatever a customer does, the screen tells no secret and doesn't depend on one" {
  set_time_limit(300s)
  seed = each(10..14)
  var rng = random.new(seed)
  shop = any_shop(edit rng)
  secrets = shop.books.filter(it => is_unlinked(shop, it)).map(it => it.title) + ["Patron"]
  (tab, other_tab) = (open_shop(shop), open_shop(disguised(shop), browser: "other"))
  var other_rng = copy rng
  for _ in 0..25 {
    always(() => not tells(tab, secrets), () => _ = do_something(tab, edit rng))
    seen = tab.screen()  // The tabs share a clock, so a tooltip could open during the other's turn.
    _ = do_something(other_tab, edit other_rng)
    expect other_tab.screen() == seen and bindings(other_tab) == bindings(tab)
  }

  unlock(tab)
  expect tells(tab, secrets)
}

// All that the jobs work on is a secret here: the newest card, its two books and the spare one.
fn shop_with_secrets() -> Shop {
  titles = small_titles + ["Secret Diary", "Secret Garden", jobs.spare_title]
  shop_of("Shop", titles, small_books().cards + [card("Una Roe", [9, 10])], code: "4321")
}

test "nothing follows the bookseller out of the desk, whatever they were doing" {
  set_time_limit(300s)
  job = each(Job.all)
  is_finished = job.kind is :writing | :asking and each(false, true)
  shop = shop_with_secrets()
  secrets = Set.of(shop.cards.map(it => it.reader)).keys()
    + ["Secret", jobs.spare_title, jobs.new_reader, jobs.new_title]

  for way_out in ["idle", "reload", "Lock the desk", "Wander", "Stepping stones", "New customer"] {
    tab = open_desk(shop)
    jobs.begin(tab, job, shop: shop)
    if is_finished { jobs.finish(tab, job) }
    if is_finished and not tells(tab, secrets) { tab.click(role(:tab, "Cards")) }
    expect tells(tab, secrets) or job.drawer == "Back room"
    match way_out {
      "idle" => wait(181s)
      "reload" => tab.reload()
      _ if tab.count(css("dialog")) > 0 => return  // It's in the way of all the buttons.
      else => tab.click(way_out)
    }

    expect not tells(tab, secrets)
    always(
      () => not tells(tab, secrets),
      () => {
        for screen in ["Stepping stones", "Wander", "Bookseller"] {
          wait(1s)
          tab.click(screen)
        }
      },
    )

    tab.close()
  }
}

test "a book that loses its links is gone from a visit, wherever it stood there" {
  set_time_limit(120s)
  tab = open_shop(locked_books())
  for label in ["Start from Emma", "Not for me: Dune", "Go on to Rebecca", "Stepping stones"] {
    tab.click(label)
  }

  pick(tab, "To a book you mean to read", "ulysses")
  for book in locked_books().books[..5] {
    for screen in ["Wander", "Stepping stones"] {
      tab.store(:unsent, "shop", json.encode(locked_books()))
      tab.click(screen)
      expect tells(tab, [book.title])
      tab.store(:unsent, "shop", json.encode(with_no_fans_of(book)))
      expect not tells(tab, [book.title])
    }
  }
}

fn with_no_fans_of(book: Book) -> Shop {
  shop = locked_books()
  Shop(shop.name, shop.books, shop.cards.filter(it => not it.loved.has(book.id)), code: shop.code)
}

test "a half-written card in another tab isn't left on the sample's open desk" {
  (first, second) = (open_shop(locked_books()), open_tab("/"))
  unlock(second)
  second.type("Reader's name", "Gus 1")
  expect tells(second, ["Gus 1"])
  second.click("Lock the desk")
  unlock(first)
  for label in ["Back room", "Erase the shop", "Replace"] { first.click(label) }

  expect second.is_visible("Start your own shop") and not tells(second, ["Gus 1"])
}

test "a stack in another tab, and its answers, aren't left on the sample's open desk" {
  (first, second) = (open_shop(locked_books()), open_tab("/"))
  unlock(second)
  preview_stack(second, "Ivy Roe | Kim\nI. Roe | Kim")
  second.click("Someone else")
  expect tells(second, ["Roe"])
  second.click("Lock the desk")
  unlock(first)
  for label in ["Back room", "Erase the shop", "Replace"] { first.click(label) }

  second.click("Paste a stack")
  expect second.value("A stack of cards") == "" and not tells(second, ["Roe"])
  preview_stack(second, "Ivy Roe | Kim\nI. Roe | Kim")
  expect second.is_visible("1 to answer")
}

test "a customer can't tell that every regular loves the same two books" {
  tab = open_shop(shop_of("Shop", ["Emma", "Dune"], club("Ann", 25, [1, 2])))
  expect not tab.screen().contains("25")
  tab.click("Start from Emma")
  expect tab.texts(css(".readers")) == ["25 readers loved both"]
}

test "the shelf doesn't spell out the first card that was entered" {
  // Each title was added as a card first listed it, and Ann's card was the first.
  cards = club("Ann", 1, [1, 2, 3])
    + club("Bo", 3, [1, 4])
    + club("Cy", 3, [2, 5])
    + club("Di", 3, [3, 6])
  titles: List<Text> = ["Ulysses", "Dune", "Rebecca", "Emma", "Kim", "Circe"]
  tab = open_shop(shop_of("Shop", titles, cards))
  expect tab.texts(css(".bookshelf .title")) == titles.sorted()
}
