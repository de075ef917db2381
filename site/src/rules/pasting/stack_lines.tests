fn faults_in(text: Str) -> List<(Int, List<Fault>)> {
  read_lines(text).map(it => (it.number, it.faults))
}

test "a line is split at its tabs, or else at its bars, and missing cells are empty" {
  divider = each("\t", "|", " \u{a0}| ")
  text = "Bo Chan|Emma|Jane Austen|GAVE UP|science FICTION\r\n|Dune".replace("|", divider)
  expect read_lines(text).map(it => (it.reader, it.title, it.author, it.is_loved, it.shelf)) == [
    ("Bo Chan", "Emma", "Jane Austen", false, some(Shelf.science)),
    ("Bo Chan", "Dune", "", true, none),
  ]
  expect faults_in(text) == [(1, []), (2, [])]
}

test "a bar is part of a cell if the line has a tab, and quotation marks hold nothing together" {
  lines = read_lines("Bo\tEither|Or\nCy | \"Either|Or\"")
  expect lines.map(it => (it.title, it.author)) == [("Either|Or", ""), ("\"Either", "Or\"")]
}

test "empty lines and a heading are skipped, and still have their numbers" {
  lines = read_lines("\n READER | title | By\nBo | Emma\n | | \n\t\t\n| Dune\nReader | Title")
  expect lines.map(it => (it.number, it.reader)) == [(3, "Bo"), (6, "Bo"), (7, "Reader")]
  expect read_lines("Reader | Title\nReader | Title").map(it => it.number) == [2]
  expect read_lines("Reader | Emma").size == 1 and read_lines("").is_empty()
}

test "a line has every fault that it shows" {
  (text, faults): (Text, List<Fault>) = each(
    ("| Dune", [:no_reader]),
    ("?! | Dune", [:no_reader]),
    ("Bo", [:no_title]),
    ("Bo | Dune | Loved | gave up", [:early_verdict]),
    ("Bo | Dune | gave up | Classics", [:early_verdict, :odd_verdict]),
    ("Bo | Loved | Ann Loved", []),
    ("Bo | Dune | | liked", [:odd_verdict]),
    ("Bo | Dune | | | Cookery", [:odd_shelf]),
    ("Bo | Dune | | | | | x", [:extra_cells]),
    ("Bo | Dune | | Loved | Other | | ", []),
    ("| | | x | x | x", [:no_reader, :no_title, :odd_verdict, :odd_shelf, :extra_cells]),
  )

  expect faults_in(text) == [(1, faults)]
}

test "a heading isn't the reader above, but a line with a fault is" {
  expect faults_in("Reader | Title\n| Dune\nBo\n| Emma")
    == [(2, [:no_reader]), (3, [:no_title]), (4, [])]
}
