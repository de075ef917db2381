// The titles on the map, and the room that they take there.
import unicode
import unicode/wrapping
import ./charts { Point }

pub const usual_size = 12.5
pub const halo_radius = 13.0

// It's how far a title is from the middle of its dot.
const dot_clearance = 8.0

pub data Area { left: F64, top: F64, width: F64, height: F64 }

pub fn Area.around(center: Point, radius: F64) -> Area {
  Area {
    left: center.x - radius,
    top: center.y - radius,
    width: 2.0 * radius,
    height: 2.0 * radius,
  }
}

pub fn Area.right(self) -> F64 { @left + @width }

pub fn Area.bottom(self) -> F64 { @top + @height }

// How much ground the two share.
pub fn Area.overlap(self, other: Area) -> F64 {
  across = min(@right(), other.right()) - max(@left, other.left)
  down = min(@bottom(), other.bottom()) - max(@top, other.top)
  max(across, 0.0) * max(down, 0.0)
}

pub fn Area.touches(self, other: Area) -> Bool { @overlap(other) > 0.0 }

pub data Title { lines: List<Text>, size: F64, spacing: F64, area: Area }

// Sets a title just below its dot. One that's lit is in bold.
pub fn Title.new(text: Str, dot: Point, is_lit: Bool) -> Title {
  var lines = wrapping.at_spaces(text, 20.0, word => F64(word.char_count()))
  if lines.size > 2 { lines = [lines[0], "{lines[1]}…"] }
  (size, spacing) = (usual_size, 13.0)
  ems = lines.map(line => line.chars.list().sum(width_of)).max() else 0.0
  width = size * (0.4 + ems * if is_lit { 1.12 } else { 1.0 })
  height = size * 1.35 + spacing * F64(lines.size - 1)
  Title {
    lines,
    size,
    spacing,
    area: Area { left: dot.x - width / 2.0, top: dot.y + dot_clearance, width, height },
  }
}

// Where the middle of that line's baseline is.
pub fn Title.line_at(self, line: Int) -> Point {
  Point { x: @area.left + @area.width / 2.0, y: @area.top + 0.96 * @size + @spacing * F64(line) }
}

// The font depends on the device, so this is a generous guess, in ems.
fn width_of(letter: Char) -> F64 {
  match letter {
    ' ' | 'f' | 'i' | 'j' | 'l' | 't' | '.' | ',' | ':' | '!' | '\'' => 0.33
    'm' | 'w' | 'M' | 'W' | '…' | '—' => 1.0
    _ if unicode.is_upper(letter) => 0.76
    else => 0.56 * F64(unicode.char_width(letter))
  }
}
