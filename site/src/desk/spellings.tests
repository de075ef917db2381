// Names and titles that look the same are the same, however they're spelled in Unicode.
import test_tabs { css, role }
import unicode
import ../rules/fixtures { card, empty_shop, shop_of }
import ../rules/shop/backups
import ../small_shop { pick }
import ./clerk {
  choose_file, enter_card, figures, file_stack, open_desk, preview_stack, row_of, totals,
}

with test_tabs

const heart = "\u{2764}\u{fe0f}"

test "a decomposed name or title is nothing new in a stack, but another mark is" {
  tab = open_desk(empty_shop())
  file_stack(tab, "김민수 | Emma\n| Kim\nBo Chan | Emma\n| Kim")
  name = "\u{1100}\u{1175}\u{11b7}\u{1106}\u{1175}\u{11ab}\u{1109}\u{116e}"
  preview_stack(tab, "{name} | Emma\n| Kim")
  expect figures(tab) == ["0", "1", "0", "0", "0"]

  file_stack(tab, "Bo Chan | 채식주의자")
  title = "\u{110e}\u{1162}\u{1109}\u{1175}\u{11a8}\u{110c}\u{116e}\u{110b}\u{1174}\u{110c}\u{1161}"
  preview_stack(tab, "Bo Chan | {title}")
  expect figures(tab) == ["0", "1", "0", "0", "0"]

  preview_stack(tab, "ごとう | Emma\nことう | Emma")
  expect figures(tab) == ["2", "0", "2", "0", "0"]
}

test "an emoji after a name makes no new reader on the form" {
  tab = open_desk(empty_shop())
  file_stack(tab, "Ann Orr | Emma\n| Kim\nBo Chan | Emma\n| Kim")
  tab.click(role(:tab, "Cards"))
  tab.type("Reader's name", "Ann Orr {heart}")
  expect tab.has_text(css(".repeat"), "Ann Orr already has 1 card.")
  enter_card(tab, "Ann Orr {heart}", ["Emma", "Kim"])
  expect totals(tab) == ["3", "2", "0 of 2", "0"]
}

test "cards that are already in the box count by the same rule, and their backup is restored" {
  cards = ["Ann Orr", "Bo Chan", "Ann Orr {heart}"].map(it => card(it, [1, 2]))
  shop = shop_of("Shop", ["Emma", "Kim"], cards, code: "4321")
  tab = open_desk(shop)
  expect totals(tab) == ["3", "2", "0 of 2", "0"] and tab.texts(css(".badge")) == ["Repeat"]

  other = open_desk(empty_shop())
  other.click("Back room")
  choose_file(other, backups.write(shop))
  other.click("Replace")
  expect totals(other) == ["3", "2", "0 of 2", "0"]
}

test "two entries that the shop has for one title stay, and can be corrected, until they're merged" {
  set_time_limit(120s)
  (title, twin) = ("채식주의자", unicode.nfd("채식주의자"))
  cards = [card("Ann", [1]), card("Bo", [2])]
  tab = open_desk(shop_of("Shop", [title, twin], cards, code: "4321"))
  preview_stack(tab, "Cy | {twin}")
  expect tab.texts(css(".mistakes li"))
    == ["Line 1: Several books have this title, so it needs an author."]
  file_stack(tab, "Cy | {twin} | Han Kang")
  expect totals(tab) == ["3", "3", "0 of 2", "0"]

  for target in [role(:tab, "Books"), css("[aria-label='Correct {twin}']")] { tab.click(target) }

  tab.type("Author", "Han Kang")
  tab.click("Save the book")
  expect tab.count(css("dialog")) == 0 and tab.is_visible("Han Kang")

  tab.click(css("[aria-label='Correct {title}']"))
  tab.click("Merge into another book")
  pick(tab, "The entry to keep", title)
  tab.click("Merge")
  expect totals(tab)[2] == "0 of 1" and row_of(tab, twin) == ["Han Kang", "Other", "3", "0", "0"]
}
