import ../fixtures { club }

const few = [
  fixtures.book(1, "Jane Eyre", "Charlotte Brontë", :classics),
  fixtures.book(2, "Emma", "Jane Austen", :classics),
  fixtures.book(3, "Moby-Dick", "Herman Melville", :classics),
  fixtures.book(4, "Dune", "Frank Herbert", :science),
]

fn titles(found: [Book]) -> List<Text> { found.map(book => book.title) }

test "a search ignores accents and punctuation, and prefers the start of a title" {
  expect titles(search(few, "jane")) == ["Jane Eyre", "Emma"]
  expect titles(search(few, " bronte  EYRE")) == ["Jane Eyre"]
  expect titles(search(few, "moby dick")) == ["Moby-Dick"]
  expect search(few, "jane dune").is_empty()
}

test "a book that only one or two readers listed isn't on display" {
  links = Links(club("a", 3, [1, 2]) + club("b", 2, [1, 3]))
  expect titles(on_display(few, links)) == ["Emma", "Jane Eyre"]
}

test "each shelf's best-linked book is a starter before any shelf has two" {
  links = Links(club("a", 3, [1, 2, 3]) + club("b", 3, [2, 4]))
  expect titles(starters(few, links, 3)) == ["Emma", "Dune", "Jane Eyre"]
  expect starters(few, links, 9).size == 4
}

test "a book is daunting once several readers have given up on it for good" {
  defeats = club("a", 3, [], [1, 2, 3]) + club("b", 2, [], [3, 4])
  links = Links(defeats + defeats + club("a", 1, [2]))
  expect titles(most_daunting(few, links, 9)) == ["Moby-Dick", "Jane Eyre"]
  expect links.gave_up_on(few[2].id) == 5
}

type Piece = Int where 0 <= it < 10

const pieces: List<Text> = ["I", "t", "T", "a", ", ", " ", "+", "?", "\u{fe0f}", "김"]

fn spelled(parts: [Piece; 3]) -> Text { parts.map(it => pieces[it]).join("") }

test "a whole title is found first, and the rest by the start of a title and then by title" (
  written: List<([Piece; 3], [Piece; 3])>,
) {
  catalog = List.filled_by(
    written.size,
    i => fixtures.book(i + 1, spelled(written[i].0), spelled(written[i].1)),
  )
  for typed in catalog.map(it => it.title).filter(it => not it.is_blank()) {
    found = search(catalog, typed)
    exact = catalog.filter(it => title_key(it.title) == title_key(typed))
    expect found[..exact.size].sorted_by(it => Int(it.id)) == exact

    others = in_title_order(found[exact.size..])
    expect titles(found[exact.size..])
      == titles(others.filter(it => name_key(it.title).starts_with(name_key(typed))))
        + titles(others.filter(it => not name_key(it.title).starts_with(name_key(typed))))
  }
}

test "with nothing typed, a title that has no letters keeps its place" {
  catalog = [fixtures.book(1, "…"), fixtures.book(2, "Emma")]
  expect titles(search(catalog, "")) == ["Emma", "…"] and titles(search(catalog, "…"))[0] == "…"
}
