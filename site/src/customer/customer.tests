import random
import test_tabs { BrowserTab, css, open_tab }
import ../rules/shop/shops { Shop }
import ../shopper { Deed, any_shop, do_something, linked_to, number_of, shared_readers, title_of }
import ../small_shop { open_shop, small_books }

with test_tabs

// What the customer has said, going only by the buttons that they pressed.
data Memory {
  trail: List<Text> = [],
  rejected: List<Text> = [],
  familiar: Text? = none,
  daunting: Text? = none,
}

fn Memory.note(edit self, deed: Deed) {
  match deed {
    :started(title) => {
      @trail = [title]
      @familiar = title
    }
    :went_on(title) => @trail.push(title)
    :went_back(title) => if @trail.find(title) is some(at) { @trail.truncate(at + 1) }
    :cleared_trail => @trail = []
    :rejected(title) => {
      @rejected.push(title)
      if @trail.find(title) is some(at) { @trail.truncate(at) }
      if @familiar == title { @familiar = none }
      if @daunting == title { @daunting = none }
    }
    :chose_familiar(title) => @familiar = title
    :chose_daunting(title) => @daunting = title
    :left => self = Memory {}
    :brought_back(title) => @rejected.retain(it => it != title)
    :looked_around => {}
  }
}

// The seeds are listed, since a run takes seconds and a parameter would get hundreds of them.
test "whatever a customer does, the screen heeds their rejections and has exact counts" {
  set_time_limit(300s)
  seed = each(0..6)
  var rng = random.new(seed), memory = Memory {}
  shop = any_shop(edit rng)
  tab = open_shop(shop)
  for _ in 0..40 {
    memory.note(do_something(tab, edit rng))
    if tab.count(css(".stones")) == 0 {
      check_wandering(tab, shop, memory)
    } else {
      check_path(tab, shop, memory)
    }
  }
}

fn check_wandering(tab: BrowserTab, shop: Shop, memory: Memory) {
  expect tab.texts(css(".trail .name")) == memory.trail
  expect tab.texts(css(".thread")) == counts_along(shop, memory.trail).map(it => "{it} readers")

  here = memory.trail.last() else return
  shown = tab.texts(css(".next-book h3"))
  allowed = ways_on(shop, memory, here).filter(it => not memory.trail.has(it))
  expect shown.all(it => allowed.has(it)) and Set.of(shown).size == min(allowed.size, 6)
  expect tab.texts(css(".readers"))
    == shown.map(it => "{counts_along(shop, [here, it])[0]} readers loved both")
  expect tab.texts(css(".passed-over cite")).all(it => allowed.has(it))
}

fn check_path(tab: BrowserTab, shop: Shop, memory: Memory) {
  (shown, hops) = (tab.texts(css(".place h2")), tab.texts(css(".hop .readers")))
  expect not shown.any(it => memory.rejected.has(it)) and shown.size <= 6
  expect tab.texts(css(".near h2")).first() == memory.familiar
  expect tab.texts(css(".far h2")).first() == memory.daunting

  counts: List<Int> = if can_cross(shop, memory) { counts_along(shop, shown) } else { [] }
  expect hops == counts.map(it => "{it} readers loved both") and counts.all(it => it >= 3)
}

fn counts_along(shop: Shop, titles: [Text]) -> List<Int> {
  List.filled_by(
    max(titles.size - 1, 0),
    i => shared_readers(shop, number_of(titles[i]), number_of(titles[i + 1])),
  )
}

fn ways_on(shop: Shop, memory: Memory, from: Str) -> List<Text> {
  linked_to(shop, number_of(from)).map(title_of).filter(it => not memory.rejected.has(it))
}

fn can_cross(shop: Shop, memory: Memory) -> Bool {
  (some(from), some(to)) = (memory.familiar, memory.daunting) else return false
  var reached = Set.of([from])
  for _ in 0..5 {
    reached.extend(reached.keys().flat_map(it => ways_on(shop, memory, it)))
  }

  from != to and reached.has(to)
}

test "whatever is left on a screen, in any tab, a new customer finds it as the first one did" {
  set_time_limit(120s)
  (screen, fields): (Text, List<Text>) = each(
    ("Wander", ["A book you love"]),
    ("Stepping stones", ["From a book you know", "To a book you mean to read"]),
  )

  tab = open_shop(small_books())
  door = if each(true, false) { tab } else { open_tab("/") }
  tab.click(screen)
  untouched = tab.screen()
  for field in fields { tab.type(field, "emm") }

  expect tab.screen() != untouched
  door.click("New customer")
  tab.click(screen)
  expect fields.all(field => tab.value(field) == "") and tab.screen() == untouched
}
