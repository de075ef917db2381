import random
import test_tabs { BrowserTab, css, open_tab, role, wait }
import ../small_shop { locked_books, open_shop }
import ./clerk { found_shop, open_desk, type_new_code, unlock }

with test_tabs

fn shows_cards(tab: BrowserTab) -> Bool { tab.screen().contains("Gus 1") }

test "the cards only show for the right code, and only in that tab" {
  tab = open_shop(locked_books())
  for wrong in ["", "1234"] {
    unlock(tab, wrong)
    expect tab.is_visible("That isn't the code.") and not shows_cards(tab)
  }

  unlock(tab)
  expect shows_cards(tab)
  other = open_tab("/")
  other.click("Bookseller")
  expect not shows_cards(other)
}

test "every way of leaving the desk locks it" {
  tab = open_shop(locked_books())
  for way_out in ["Lock the desk", "Wander", "Stepping stones", "New customer"] {
    unlock(tab)
    tab.click(way_out)
    tab.click("Bookseller")
    expect not shows_cards(tab)
  }
}

test "the desk locks three minutes after the last touch, even in the middle of a question" {
  tab = open_desk(locked_books())
  wait(2m)
  tab.click("Remove Gus 1's card")
  wait(170s)
  expect shows_cards(tab)
  wait(11s)
  expect not shows_cards(tab)

  unlock(tab)
  expect shows_cards(tab) and not tab.is_visible("Remove Gus 1's card?")
}

test "the desk stays open for someone who works in a dialog by keyboard" {
  tab = open_desk(locked_books())
  tab.click("Correct Gus 1's card")
  for key in ["tab", "backspace"] {
    wait(2m)
    tab.press(key)
  }

  wait(170s)
  expect shows_cards(tab)
  wait(11s)
  expect not shows_cards(tab)
}

const wait_notice = "Too many wrong codes. The desk takes no code for a minute, even the right one."

fn guess(tab: BrowserTab, times: Int) {
  for _ in 0..times { unlock(tab, "0000") }
}

test "four wrong codes cost nothing, and opening the desk clears the count" {
  tab = open_shop(locked_books())
  for _ in 0..2 {
    guess(tab, 4)
    unlock(tab)
    expect shows_cards(tab)
    tab.click("Lock the desk")
  }
}

test "the fifth wrong code starts a minute's wait, and so does each one after it" {
  tab = open_shop(locked_books())
  guess(tab, 5)
  tab.reload()
  wait(30s)
  unlock(tab)
  expect not shows_cards(tab)
  expect tab.texts(role(:alert)) == [wait_notice]
  wait(31s)
  guess(tab, 1)
  wait(29s)
  unlock(tab)
  expect not shows_cards(tab)
  wait(32s)
  unlock(tab)
  expect shows_cards(tab)
}

test "whatever is tried, in any tab, the desk opens just for the right code outside a wait" {
  set_time_limit(300s)
  var rng = random.new(each(0..4)), wrong_in_a_row = 0, left_to_wait = 0s
  tabs = [open_shop(locked_books()), open_tab("/")]
  for _ in 0..60 {
    tab = tabs[rng.below(2)]
    match rng.below(12) {
      0 => tab.reload()
      1 => tab.click("New customer")
      2..=4 => {
        wait(25s)
        left_to_wait -= 25s
      }
      5 => {
        unlock(tab)
        expect shows_cards(tab) == (left_to_wait <= 0s)
        if left_to_wait <= 0s { wrong_in_a_row = 0 }
        tab.click("Wander")
      }
      else => {
        guess(tab, 1)
        if left_to_wait <= 0s {
          wrong_in_a_row += 1
          if wrong_in_a_row >= 5 { left_to_wait = 1m }
        }
      }
    }

    tab.click("Bookseller")
    expect not shows_cards(tab) and tab.is_visible(wait_notice) == (left_to_wait > 0s)
  }
}

test "a tab that slept through the wrong codes heeds the wait, and customers are still served" {
  other = open_shop(locked_books(), browser: "other")
  guess(other, 5)
  tab = open_shop(locked_books())
  tab.store(:unsent, "guesses", other.stored(:unsent, "guesses") else "", is_heard: false)
  unlock(tab)
  expect not shows_cards(tab) and tab.texts(role(:alert)) == [wait_notice]

  for label in ["Wander", "Start from Emma", "Go on to Rebecca"] { tab.click(label) }

  expect tab.texts(css(".thread")) == ["6 readers"]
}

test "wrong codes count even if the browser can't save them, and the desk opens after the wait" {
  tab = open_shop(locked_books())
  tab.set_storage_full(true)
  guess(tab, 5)
  unlock(tab)
  expect not shows_cards(tab)
  wait(1m)
  unlock(tab)
  expect shows_cards(tab)
}

test "changing the code at an open desk doesn't end a wait, but a new shop starts with none" {
  (desk, tab) = (open_shop(locked_books()), open_tab("/"))
  unlock(desk)
  guess(tab, 5)
  for label in ["Back room", "Change them"] { desk.click(label) }

  type_new_code(desk, "9999")
  desk.click("Save")
  unlock(tab, "9999")
  expect not shows_cards(tab)

  for label in ["Erase the shop", "Replace"] { desk.click(label) }

  found_shop(desk)
  guess(tab, 4)
  unlock(tab)
  expect tab.is_visible("Lock the desk")
}

fn expect_no_way_back_to_a_code(tab: BrowserTab) {
  tab.click("Desk code")
  for key in ["z", "y", "y", "z", "z", "y", "z", "y"] {
    tab.press("ctrl+{key}")
    expect tab.value("Desk code") == ""
  }
}

test "undo and redo bring back neither a wrong code, nor the right one that had to wait" {
  set_time_limit(120s)
  tab = open_shop(locked_books())
  unlock(tab, "4322")
  expect_no_way_back_to_a_code(tab)
  guess(tab, 4)
  unlock(tab)
  expect tab.is_visible(wait_notice)
  expect_no_way_back_to_a_code(tab)
  wait(1m)
  unlock(tab)
  expect shows_cards(tab)
}

// The ways that a code gets typed, each of which ends with the desk locked.
type Attempt = wrong | too_soon | right | retyped | setting_it

fn make(tab: BrowserTab, attempt: Attempt, submit: fn()) {
  if attempt == :too_soon { guess(tab, 5) }
  if attempt == :retyped { tab.type("Desk code", "4321") }
  tab.type("Desk code", if attempt is :wrong | :retyped { "4322" } else { "4321" })
  submit()
  if attempt == :setting_it {
    for label in ["Back room", "Change them"] { tab.click(label) }

    type_new_code(tab, "4321")
    tab.click("Save")
  }

  if attempt is :right | :setting_it { tab.click("Lock the desk") }
}

test "however a code was given, no run of undo and redo puts anything in a customer's fields" {
  set_time_limit(300s)
  (attempt, uses_enter) = (each(Attempt.all), each(true, false))
  var rng = random.new(Int(attempt))
  tab = open_shop(locked_books())
  tab.click("Bookseller")
  make(tab, attempt, () => if uses_enter { tab.press("enter") } else { tab.click("Unlock") })
  for (screen, field) in [("Bookseller", "Desk code"), ("Wander", "A book you love")] {
    tab.click(screen)
    tab.focus(field)
    for _ in 0..12 {
      tab.press(["ctrl+z", "ctrl+z", "ctrl+y", "ctrl+shift+z"][rng.below(4)])
      expect tab.value(field) == ""
    }
  }
}

test "after a wrong code, the next can be typed straight away" {
  tab = open_shop(locked_books())
  tab.click("Bookseller")
  tab.type("Desk code", "4322")
  for key in ["enter", "1", "enter", "4", "3", "2", "1", "enter"] { tab.press(key) }

  expect shows_cards(tab)
}
