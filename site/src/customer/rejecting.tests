import test_tabs { BrowserTab, css }
import ../desk/clerk { file_stack, open_empty_desk, unlock }
import ../small_shop { pick }

with test_tabs

// Kim is the only way from Emma to Ulysses.
fn stack_with(stone: Str) -> Text {
  near = ["Ann Orr", "Bo Chan", "Cy Diaz"].map(it => "{it} | Emma\n| {stone}")
  far = ["Di Fox", "Ed Gray", "Flo Hart"].map(it => "{it} | {stone}\n| Ulysses")
  (near + far).join("\n")
}

fn ask_for_the_path(tab: BrowserTab) -> List<Text> {
  tab.click("Stepping stones")
  pick(tab, "From a book you know", "Emma")
  pick(tab, "To a book you mean to read", "Ulysses")
  tab.texts(css(".place h2"))
}

fn pile(tab: BrowserTab) -> List<Text> { tab.texts(css(".pile s")) }

fn take_back(tab: BrowserTab) {
  for label in ["Take back the stack", "Take it back"] { tab.click(label) }
}

test "a rejected book is still rejected once its stack is taken back and filed again" {
  set_time_limit(120s)
  tab = open_empty_desk()
  file_stack(tab, stack_with("Kim"))
  expect ask_for_the_path(tab) == ["Emma", "Kim", "Ulysses"]
  tab.click("Not for me: Kim")
  unlock(tab)
  take_back(tab)
  file_stack(tab, stack_with("Kim"))
  for _ in 0..2 {
    expect ask_for_the_path(tab) == ["Emma", "Ulysses"] and pile(tab) == ["Kim"]
    expect tab.is_visible("Every way there goes through a book that you've rejected.")
    tab.click("Wander")
    pick(tab, "A book you love", "Emma")
    expect tab.texts(css(".next-book h3")) == [] and pile(tab) == ["Kim"]
    tab.click("New trail")
    tab.reload()
  }

  tab.click("Stepping stones")
  tab.click(each("Bring back Kim", "New customer"))
  expect ask_for_the_path(tab) == ["Emma", "Kim", "Ulysses"] and pile(tab) == []
  expect tab.texts(css(".hop .readers")) == ["3 readers loved both", "3 readers loved both"]
}
