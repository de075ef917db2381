import random
import test_tabs { BrowserTab, css, open_tab, role, wait }
import ../desk/clerk {
  ask_to_merge, choose_file, file_stack, open_desk, take_back, totals, type_new_code, unlock,
}
import ../rules/fixtures { empty_shop, kim_stack }
import ../small_shop { pick }
import ./patron { path_shown, pile, plan }

with test_tabs

// Ends back at the desk.
fn file_and_reject_kim() -> BrowserTab {
  tab = open_desk(empty_shop())
  file_stack(tab, kim_stack())
  plan(tab, "Emma", "Ulysses")
  expect path_shown(tab) == ["Emma", "Kim", "Ulysses"]
  tab.click("Not for me: Kim")
  unlock(tab)
  tab
}

test "a rejected book is still rejected once its stack is taken back and filed again" {
  set_time_limit(120s)
  tab = file_and_reject_kim()
  take_back(tab)
  file_stack(tab, kim_stack())
  for _ in 0..2 {
    plan(tab, "Emma", "Ulysses")
    expect path_shown(tab) == ["Emma", "Ulysses"] and pile(tab) == ["Kim"]
    expect tab.is_visible("Every way there goes through a book that you've rejected.")
    tab.click("Wander")
    pick(tab, "A book you love", "Emma")
    expect tab.texts(css(".next-book h3")) == [] and pile(tab) == ["Kim"]
    tab.click("New trail")
    tab.reload()
  }

  tab.click("Stepping stones")
  tab.click(each("Bring back Kim", "New customer"))
  plan(tab, "Emma", "Ulysses")
  expect path_shown(tab) == ["Emma", "Kim", "Ulysses"] and pile(tab) == []
  expect tab.texts(css(".hop .readers")) == ["3 readers loved both", "3 readers loved both"]
}

test "a restore starts a new customer" {
  set_time_limit(120s)
  tab = file_and_reject_kim()
  for label in ["Back room", "Download a backup"] { tab.click(label) }

  choose_file(tab, tab.downloads()[0].text())
  for label in ["Replace", "Stepping stones"] { tab.click(label) }

  expect path_shown(tab) == [] and tab.count(css(".pile")) == 0
  plan(tab, "Emma", "Ulysses")
  expect path_shown(tab) == ["Emma", "Kim", "Ulysses"]
}

test "a new name and code leave the desk open, and keep its card and the customer's rejection" {
  set_time_limit(120s)
  tab = file_and_reject_kim()
  tab.type("Reader's name", "Gus Ito")
  pick(tab, "Loved", "Emma")
  for label in ["Back room", "Change them"] { tab.click(label) }

  tab.type("Shop's name", "Owl")
  type_new_code(tab, "9999")
  expect tab.is_visible("Take back the stack")
  tab.click("Save")
  expect ["Owl", "Lock the desk"].all(it => tab.is_visible(it))
  expect not tab.is_visible("Take back the stack")

  tab.click(role(:tab, "Cards"))
  expect tab.value("Reader's name") == "Gus Ito" and tab.texts(css(".chip")) == ["Emma ×"]
  tab.click("File the card")
  expect totals(tab)[..2] == ["7", "7"]
  tab.click("Stepping stones")
  expect pile(tab) == ["Kim"]
}

test "a corrected book and a new entry under its old title are rejected and brought back as one" {
  set_time_limit(120s)
  tab = file_and_reject_kim()
  save_book(tab, "Correct Kim", "Kym")
  file_stack(tab, kim_stack())
  expect totals(tab) == ["12", "6", "4 of 4", "5"]
  plan(tab, "Emma", "Ulysses")
  expect path_shown(tab) == ["Emma", "Ulysses"] and pile(tab) == ["Kym", "Kim"]
  tab.click("Bring back {each("Kim", "Kym")}")
  expect path_shown(tab) == ["Emma", "Kim", "Ulysses"] and tab.count(css(".pile")) == 0
}

test "a saved visit still rejects a book that has since been filed again" {
  set_time_limit(120s)
  tab = open_desk(empty_shop())
  file_stack(tab, kim_stack())
  take_back(tab)
  file_stack(tab, kim_stack())
  tab.store(
    :local,
    "visit",
    `{"trail":[1],"rejected":[2],"familiar":1,`
      + `"reasons":[{"entry":2,"book":{"title":"kim","author":""}}]}`,
  )

  tab.reload()
  plan(tab, "Emma", "Ulysses")
  expect path_shown(tab) == ["Emma", "Ulysses"] and pile(tab) == ["Kim"]
  tab.click("Bring back Kim")
  expect path_shown(tab) == ["Emma", "Kim", "Ulysses"]
}

const fans = ["Ann", "Bo", "Cy"]

fn enter(desk: BrowserTab, book: Str) {
  file_stack(desk, fans.map(it => "{it} | Emma\n| {book}").join("\n"))
}

fn take_out(desk: BrowserTab, title: Str) {
  if desk.is_visible("Take back the stack") { return take_back(desk) }
  desk.click(role(:tab, "Cards"))
  for fan in fans { remove(desk, "{fan}'s card") }

  desk.click(role(:tab, "Books"))
  remove(desk, title)
}

fn remove(desk: BrowserTab, name: Str) {
  wait(1s)  // Two quick presses in one place would be taken for a double click.
  desk.click("Remove {name}")
  desk.click(css("dialog button", text: "Remove"))
}

fn save_book(desk: BrowserTab, button: Str, title: Str) {
  for target in [role(:tab, "Books"), button] { desk.click(target) }

  desk.type("Title", title)
  desk.click("Save the book")
}

// The shop has Emma and Dune, and one more book that's linked to Emma, where the customer stands.
fn open_desk_and_customer(book: Str) -> (BrowserTab, BrowserTab) {
  desk = open_desk(empty_shop())
  file_stack(desk, ["Di", "Ed", "Flo"].map(it => "{it} | Emma\n| Dune").join("\n"))
  enter(desk, book)
  tab = open_tab("/")
  tab.click("Start from Emma")
  (desk, tab)
}

fn is_offered(tab: BrowserTab, title: Str) -> Bool { tab.texts(css(".next-book h3")).has(title) }

test "whatever the desk does to a book, it's offered just when the customer hasn't rejected it" {
  set_time_limit(300s)
  var rng = random.new(each(0..6)), title = "Kim"
  (desk, tab) = open_desk_and_customer(title)
  tab.click("Not for me: Kim")

  // The titles that books had as they were rejected, and those of them that this entry stands for.
  var refused = Set.of([title]), behind = Set.of([title])
  for _ in 0..10 {
    wait(1s)
    other: Text = ["Kim", "Kym", "Kip"].filter(it => it != title)[rng.below(2)]
    match rng.below(8) {
      0..=2 => {
        take_out(desk, title)
        if rng.chance(0.5) { title = other }
        enter(desk, title)
        behind = Set()
      }
      3..=4 => {
        save_book(desk, "Correct {title}", other)
        title = other
      }
      5 => {
        save_book(desk, "Add a book", other)
        ask_to_merge(desk, title, other)
        desk.click("Merge")
        desk.type(css("input[type=search]"), "")
        title = other
        if not behind.is_empty() { refused.add(title) }
      }
      _ if behind.is_empty() => {
        tab.click("Not for me: {title}")
        refused.add(title)
      }
      else => {
        tab.click("Bring back {title}")
        refused = refused.difference(behind)
        behind = Set()
      }
    }

    if refused.has(title) { behind.add(title) }
    if rng.chance(0.3) { tab.reload() }
    expect is_offered(tab, title) == behind.is_empty() and is_offered(tab, "Dune")
    expect pile(tab) == if behind.is_empty() { [] } else { [title] }
  }
}

test "a book that's entered again stays rejected when it's corrected or merged" {
  set_time_limit(120s)
  (desk, tab) = open_desk_and_customer("Kim | Kipling")
  tab.click("Not for me: Kim")
  take_back(desk)
  enter(desk, "KIM | kipling")
  if each(true, false) {
    save_book(desk, "Correct KIM", "Kip")
  } else {
    save_book(desk, "Add a book", "Kip")
    ask_to_merge(desk, "KIM", "Kip")
    desk.click("Merge")
  }

  expect tab.texts(css(".next-book h3")) == ["Dune"] and pile(tab) == ["Kip"]
}

test "a rejection that an earlier version saved outlasts removing the book" {
  set_time_limit(120s)
  (desk, tab) = open_desk_and_customer("Kim")
  desk.store(:local, "visit", `{"trail": [1], "rejected": [6]}`)
  desk.reload()
  unlock(desk)
  take_out(desk, "Kim")
  enter(desk, "Kim")
  tab.reload()
  expect tab.texts(css(".next-book h3")) == ["Dune"] and pile(tab) == ["Kim"]
}
