// The labels that give each book's title on the map, and the room that they take there.
import math { tau }
import unicode
import unicode/wrapping
import ./charts { Chart, Point }

pub const usual_size = 12.5
pub const halo_radius = 13.0

// It's how far a label is from the middle of its dot.
pub const dot_clearance = 8.0

const directions = 32

pub data Area { left: F64, top: F64, width: F64, height: F64 }

pub fn Area.around(center: Point, radius: F64) -> Area {
  Area {
    left: center.x - radius,
    top: center.y - radius,
    width: 2.0 * radius,
    height: 2.0 * radius,
  }
}

pub fn Area.right(self) -> F64 { @left + @width }

pub fn Area.bottom(self) -> F64 { @top + @height }

// How much ground the two share.
pub fn Area.overlap(self, other: Area) -> F64 {
  across = min(@right(), other.right()) - max(@left, other.left)
  down = min(@bottom(), other.bottom()) - max(@top, other.top)
  max(across, 0.0) * max(down, 0.0)
}

pub fn Area.touches(self, other: Area) -> Bool { @overlap(other) > 0.0 }

pub fn Area.is_on(self, chart: Chart) -> Bool {
  @left >= 0.0 and @top >= 0.0 and @right() <= chart.width and @bottom() <= chart.height
}

pub data Label { lines: List<Text>, size: F64, spacing: F64, area: Area }

// Sets a label just below its dot. One that's lit is in bold.
pub fn Label.new(text: Str, dot: Point, is_lit: Bool) -> Label {
  var lines = wrapping.at_spaces(text, 20.0, word => F64(word.char_count()))
  if lines.size > 2 { lines = [lines[0], "{lines[1]}…"] }
  if is_lit { lines = lines.map(cut_short) }
  (size, spacing) = (usual_size, if is_lit { 15.0 } else { 13.0 })
  ems = lines.map(line => line.chars.list().sum(width_of)).max() else 0.0
  width = size * (0.4 + ems * if is_lit { 1.12 } else { 1.0 })
  height = size * 1.35 + spacing * F64(lines.size - 1)
  Label {
    lines,
    size,
    spacing,
    area: Area { left: dot.x - width / 2.0, top: dot.y + dot_clearance, width, height },
  }
}

// A title with no spaces would run off a phone's map once it's enlarged.
fn cut_short(line: Text) -> Text {
  if unicode.grapheme_count(line) > 21 { "{unicode.first_graphemes(line, 20)}…" } else { line }
}

// Returns the label at `scale` times its size, in each place round the dot that's `gap` away from
// it and within `map_width`. The first is below the dot.
pub fn Label.around(self, dot: Point, scale: F64, gap: F64, map_width: F64) -> List<Label> {
  (width, height) = (@area.width * scale, @area.height * scale)
  List.filled_by(directions, i => {
    angle = tau * F64(i) / F64(directions)
    reach = max(angle.sin().abs(), angle.cos().abs())
    x = dot.x + angle.sin() / reach * (width / 2.0 + gap)
    y = dot.y + angle.cos() / reach * (height / 2.0 + gap)
    (left, top) = (max(min(x - width / 2.0, map_width - width), 0.0), max(y - height / 2.0, 0.0))
    Label {
      lines: @lines,
      size: @size * scale,
      spacing: @spacing * scale,
      area: Area { left, top, width, height },
    }
  })
}

// Where the middle of that line's baseline is.
pub fn Label.line_at(self, line: Int) -> Point {
  Point { x: @area.left + @area.width / 2.0, y: @area.top + 0.96 * @size + @spacing * F64(line) }
}

// The nearest of its ink, which stops a little short of its area's edges.
pub fn Label.nearest_to(self, point: Point) -> Point {
  (side, end) = (0.12 * @area.width, 0.25 * @size)
  Point {
    x: point.x.clamp(@area.left + side, @area.right() - side),
    y: point.y.clamp(@area.top + end, @area.bottom() - end),
  }
}

// The font depends on the device, so this is a generous guess, in ems.
fn width_of(letter: Char) -> F64 {
  match letter {
    ' ' | 'f' | 'i' | 'j' | 'l' | 't' | '.' | ',' | ':' | '!' | '\'' => 0.33
    'm' | 'w' | 'M' | 'W' | '…' | '—' => 1.0
    _ if unicode.is_upper(letter) => 0.76
    else => 0.56 * F64(unicode.char_width(letter))
  }
}
