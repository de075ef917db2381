// Reads the lines of a pasted stack, before anything is known of the shop.
import unicode
import ../shop/books { Shelf }
import ../spelling/letters { as_seen }
import ../spelling/names { name_key }

pub table Fault | message: Str {
  no_reader     | "It has no reader."
  no_title      | "It has no title."
  early_verdict | "The verdict goes in the fourth cell, after the author's."
  odd_verdict   | "The verdict has to be “loved” or “gave up”."
  odd_shelf     | "The shop has no such shelf."
  extra_cells   | "It has more than five cells."
  no_author     | "Several books have this title, so it needs an author."
}

// A line with faults keeps all that could be read, so that mending it brings no new questions.
pub data Line {
  number: Int,
  reader: Text,
  title: Text,
  author: Text,
  is_loved: Bool,
  shelf: Shelf?,
  faults: List<Fault>,
}

pub fn read_lines(text: Str) -> List<Line> {
  var lines = List<Line>(), is_first = true
  for index, written in text.lines() {
    cells = cells_of(written)
    if cells.all(it => it.is_empty()) { continue }
    if not (is_first and is_heading(cells)) {
      lines.push(read_line(index + 1, cells, lines.last()?.reader else ""))
    }

    is_first = false
  }

  lines
}

// There are always five or more.
fn cells_of(written: Str) -> List<Text> {
  divider: u8 = if written.has('\t') { '\t' } else { '|' }
  var cells = written.split(divider).list().map(it => Text(unicode.trim(it)))
  while cells.size < 5 { cells.push("") }

  cells
}

fn is_heading(cells: [Text]) -> Bool {
  unicode.equals_no_case(cells[0], "reader") and unicode.equals_no_case(cells[1], "title")
}

fn read_line(number: Int, cells: [Text], reader_above: Str) -> Line {
  reader: Text = if cells[0].is_empty() { reader_above } else { cells[0] }
  (title, verdict) = (cells[1], unicode.lower(cells[3]))
  is_early = is_verdict(cells[2])
  author: Text = if is_early { "" } else { cells[2] }
  shelf = Shelf.all.first_where(it => unicode.equals_no_case(it.label, cells[4]))

  var faults = List<Fault>()
  if name_key(reader).is_empty() { faults.push(:no_reader) }
  if title.is_empty() { faults.push(:no_title) }
  if is_early { faults.push(:early_verdict) }
  if verdict is not ("" | "loved" | "gave up") { faults.push(:odd_verdict) }
  if shelf is none and not cells[4].is_empty() { faults.push(:odd_shelf) }
  if cells[5..].any(it => not it.is_empty()) { faults.push(:extra_cells) }
  Line { number, reader, title, author, is_loved: verdict != "gave up", shelf, faults }
}

fn is_verdict(cell: Str) -> Bool {
  unicode.words(unicode.lower(as_seen(cell))).join(" ") is "loved" | "gave up"
}
