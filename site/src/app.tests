import test_tabs { css, open_tab }
import ./small_shop { open_shop, small_books }

with test_tabs

test "every screen fits a small phone" {
  set_time_limit(120s)
  tab = open_tab("/")
  tab.resize(340, 700)
  moby_dick = css("button", text: "Moby-Dick")
  for target in [
    "Wander",
    "Start from Jane Eyre",
    "Stepping stones",
    moby_dick,
    "Bookseller",
    "Paste a stack",
    "Back room",
  ] {
    tab.click(target)
    expect not tab.overflows_horizontally(css("html"))
  }
}

test "pressing things at random breaks nothing" {
  set_time_limit(120s)
  tab = open_shop(small_books())
  tab.run_random_steps(120)
}
