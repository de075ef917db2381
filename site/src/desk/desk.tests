import test_tabs { BrowserTab, css, wait }
import ../small_shop { open_shop }
import ./clerk { unlock }
import ./jobs { begin, finish, tiny_shop }

with test_tabs

fn open_tiny_desk(browser: Str = "tab") -> BrowserTab {
  tab = open_shop(tiny_shop(), browser: browser)
  unlock(tab)
  tab
}

test "a correction is still there after the desk has locked itself" {
  tab = open_tiny_desk()
  begin(tab, :correction)
  wait(4m)
  unlock(tab)
  expect tab.texts(css("dialog .chip")) == ["Dune ×"]
}

test "the browser asks before losing a card that's half written, or that it couldn't save" {
  tab = open_tiny_desk()
  tab.set_storage_full(true)
  begin(tab, :new_card)
  if each(false, true) { finish(tab, :new_card) }
  tab.reload()
  expect tab.browser_messages() == ["Leave site?"]
}
