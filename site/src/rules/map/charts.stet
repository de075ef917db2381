// Lays the shop out as a map, with linked books near each other. Each book gets a cell of a grid
// to itself, so no two labels overlap, and cells are swapped until the roads are short.
import random
import ../counting/links { Links }
import ../counting/steps { Step, step_between }
import ../shop/books { BookId }

const cell_width = 126.0
const cell_height = 72.0
const roads_per_book = 3
const swaps_per_book = 1500
const most_swaps = 400_000

pub data Point { x: F64, y: F64 }
pub data Chart { width: F64, height: F64, places: Map<BookId, Point>, roads: List<Step> }

// It draws a book toward the one at the other end of a road. Books are numbered here by their place
// in the list, and the cells after theirs are the empty ones.
data Spring { other: Int, weight: F64 }

pub fn Chart.new(shown: [BookId], links: Links) -> Chart {
  columns = max(F64(shown.size * 7 / 6).sqrt().ceil().to_int_clamped(0, 1000), 9)
  rows = max((shown.size * 7 / 6).ceil_div(columns), 3)
  var cells = List.filled_by(columns * rows, i => center_of(i % columns, i / columns))
  roads = main_roads(shown, links)
  settle(edit cells, springs_of(shown, roads))

  var places = Map<BookId, Point>()
  for i, book in shown { places[book] = cells[i] }

  (width, height) = ((F64(columns) + 0.7) * cell_width, (F64(rows) + 0.5) * cell_height)
  Chart { width, height, places, roads }
}

// Rows are staggered like bricks, and each cell is nudged, so that the grid doesn't show.
fn center_of(column: Int, row: Int) -> Point {
  (across, down) = (F64(column), F64(row))
  Point {
    x: (across + 0.6 + 0.5 * F64(row % 2)) * cell_width + 7.0 * (across * 5.3 + down * 2.1).sin(),
    y: (down + 0.55) * cell_height + 13.0 * (across * 2.4 + down * 1.3).sin(),
  }
}

// Drawing every link would make a hairball, so each book only brings its closest few.
fn main_roads(shown: [BookId], links: Links) -> List<Step> {
  var roads = Map<(BookId, BookId), Step>()
  for from in shown {
    var closest = links.neighbors(from).filter_map(to => step_between(links, from, to))
    closest.sort_by(step => -step.link.strength)
    closest.truncate(roads_per_book)
    for step in closest { roads[(min(from, step.to), max(from, step.to))] = step }
  }

  roads.values()
}

fn springs_of(shown: [BookId], roads: [Step]) -> List<List<Spring>> {
  var springs = List.filled(shown.size, List<Spring>())
  for road in roads {
    from = shown.find(road.from) else continue
    to = shown.find(road.to) else continue
    weight = 0.3 + F64(road.link.strength) / 400.0
    springs[from].push(Spring { other: to, weight })
    springs[to].push(Spring { other: from, weight })
  }

  springs
}

// This is simulated annealing: a swap that makes things worse is kept less and less often. Its
// seed is fixed, so that the same cards always give the same map.
fn settle(edit cells: List<Point>, springs: [List<Spring>]) {
  var rng = random.new(1)
  swaps = min(springs.size * swaps_per_book, most_swaps)
  for turn in 0..swaps {
    (first, second) = (turn % springs.size, rng.below(cells.size))
    before = tension(cells, springs, first) + tension(cells, springs, second)
    cells.swap(first, second)
    after = tension(cells, springs, first) + tension(cells, springs, second)
    tolerance = 3.0 * cell_width * (1.0 - F64(turn) / F64(swaps))
    if after - before > tolerance { cells.swap(first, second) }
  }
}

fn tension(cells: [Point], springs: [List<Spring>], book: Int) -> F64 {
  var total = 0.0
  if book >= springs.size { return total }
  for spring in springs[book] {
    total += spring.weight * distance(cells[book], cells[spring.other])
  }

  total
}

pub fn distance(a: Point, b: Point) -> F64 {
  ((a.x - b.x) * (a.x - b.x) + (a.y - b.y) * (a.y - b.y)).sqrt()
}
