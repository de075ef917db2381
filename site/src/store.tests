import test_tabs
import ./desk/clerk { enter_card, open_desk }

with test_tabs

// A test can't kill the browser, but only this area outlasts that.
test "a filed card is kept where a crash can't take it" {
  tab = open_desk()
  enter_card(tab, "Ivy", ["emma"])
  expect tab.stored(:unsent, "shop") is some(text) and text.contains("Ivy")
}
