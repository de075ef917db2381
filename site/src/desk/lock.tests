import random
import test_tabs { BrowserTab, open_tab, role, wait }
import ../small_shop { locked_books, open_shop }
import ./clerk { unlock }

with test_tabs

fn shows_cards(tab: BrowserTab) -> Bool { tab.screen().contains("Gus 1") }

test "the cards only show for the right code, and only in that tab" {
  tab = open_shop(locked_books())
  for wrong in ["", "1234"] {
    unlock(tab, wrong)
    expect tab.is_visible("That isn't the code.") and not shows_cards(tab)
  }

  unlock(tab)
  expect shows_cards(tab)
  other = open_tab("/")
  other.click("Bookseller")
  expect not shows_cards(other)
}

test "every way of leaving the desk locks it" {
  tab = open_shop(locked_books())
  for way_out in ["Lock the desk", "Wander", "Stepping stones", "New customer"] {
    unlock(tab)
    tab.click(way_out)
    tab.click("Bookseller")
    expect not shows_cards(tab)
  }
}

test "the desk locks three minutes after the last touch, even in the middle of a question" {
  tab = open_shop(locked_books())
  unlock(tab)
  wait(2m)
  tab.click("Remove Gus 1's card")
  wait(170s)
  expect shows_cards(tab)
  wait(11s)
  expect not shows_cards(tab)

  unlock(tab)
  expect shows_cards(tab) and not tab.is_visible("Remove Gus 1's card?")
}

test "the desk stays open for someone who works in a dialog by keyboard" {
  tab = open_shop(locked_books())
  unlock(tab)
  tab.click("Correct Gus 1's card")
  for key in ["tab", "backspace"] {
    wait(2m)
    tab.press(key)
  }

  wait(170s)
  expect shows_cards(tab)
  wait(11s)
  expect not shows_cards(tab)
}

const wait_notice = "Too many wrong codes. The desk takes no code for a minute, even the right one."

fn guess(tab: BrowserTab, times: Int) {
  for _ in 0..times { unlock(tab, "0000") }
}

test "four wrong codes cost nothing, and opening the desk clears the count" {
  tab = open_shop(locked_books())
  for _ in 0..2 {
    guess(tab, 4)
    unlock(tab)
    expect shows_cards(tab)
    tab.click("Lock the desk")
  }
}

test "the fifth wrong code starts a minute's wait, and so does each one after it" {
  tab = open_shop(locked_books())
  guess(tab, 5)
  tab.reload()
  wait(30s)
  unlock(tab)
  expect not shows_cards(tab)
  expect tab.texts(role(:alert)) == [wait_notice]
  wait(31s)
  guess(tab, 1)
  wait(29s)
  unlock(tab)
  expect not shows_cards(tab)
  wait(32s)
  unlock(tab)
  expect shows_cards(tab)
}

test "whatever is tried, in any tab, the desk opens just for the right code outside a wait" {
  set_time_limit(300s)
  var rng = random.new(each(0..4)), wrong_in_a_row = 0, left_to_wait = 0s
  tabs = [open_shop(locked_books()), open_tab("/")]
  for _ in 0..60 {
    tab = tabs[rng.below(2)]
    match rng.below(12) {
      0 => tab.reload()
      1 => tab.click("New customer")
      2..=4 => {
        wait(25s)
        left_to_wait -= 25s
      }
      5 => {
        unlock(tab)
        expect shows_cards(tab) == (left_to_wait <= 0s)
        if left_to_wait <= 0s { wrong_in_a_row = 0 }
        tab.click("Wander")
      }
      else => {
        guess(tab, 1)
        if left_to_wait <= 0s {
          wrong_in_a_row += 1
          if wrong_in_a_row >= 5 { left_to_wait = 1m }
        }
      }
    }

    tab.click("Bookseller")
    expect not shows_cards(tab) and tab.is_visible(wait_notice) == (left_to_wait > 0s)
  }
}
