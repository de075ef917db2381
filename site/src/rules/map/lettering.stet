// All that's written on the map, set out so that it can be read.
import ../counting/steps { Step }
import ../shop/books { Book, BookId }
import ./charts { Chart, Point }
import ./labels { Area, Label, dot_clearance, halo_radius, usual_size }
import ./tallies { Tally, place_tallies }

// The least size of a lit label, in pixels on the screen.
const readable_size = 12.0

// `leaders` join lit dots to labels that had to move. Those may make the map taller than its chart.
pub data Lettering {
  labels: Map<BookId, Label>,
  tallies: List<Tally>,
  leaders: List<(Point, Point)> = [],
  height: F64,
}

pub fn Lettering.new(chart: Chart, shown: [Book], lit: [BookId], route: [Step]) -> Lettering {
  labels = Map.of(shown, it => (it.id, Label(it.title, chart.places[it.id], lit.has(it.id))))
  dots = chart.places.values().map(it => Area.around(it, halo_radius))
  tallies = place_tallies(chart, route, dots + labels.values().map(it => it.area))
  Lettering { labels, tallies, height: chart.height }
}

// How much larger the lit labels have to be when the chart is drawn this many pixels wide. It goes
// in steps, so that they aren't set afresh at every frame of a pinch.
pub fn scale_for(chart: Chart, pixels: F64) -> F64 {
  max((8.0 * readable_size * chart.width / (usual_size * max(pixels, 1.0))).ceil() / 8.0, 1.0)
}

// Enlarges the lit labels, and keeps them off each other, the counts and the lit dots. Any other
// label that they cover is left out.
pub fn Lettering.enlarged(self, chart: Chart, lit: [BookId], scale: F64) -> Lettering {
  var taken = @tallies.map(it => it.area())
  taken += lit.map(it => Area.around(chart.places[it], dot_clearance - 0.5))
  others = chart.places.values().map(it => Area.around(it, dot_clearance))
    + @labels.filter((id, _) => not lit.has(id)).values().map(it => it.area)

  var lettering = copy self
  for id in Set.of(lit) {
    (dot, usual) = (chart.places[id], @labels[id])
    if scale == 1.0 and usual.area.is_on(chart) and not taken.any(it => it.touches(usual.area)) {
      taken.push(usual.area)
      continue
    }

    label = find_room(usual, dot, scale, chart, taken, others)
    taken.push(label.area)
    lettering.labels.retain((other, it) => lit.has(other) or not it.area.touches(label.area))
    lettering.labels[id] = label
    lettering.leaders.push((dot, label.nearest_to(dot)))
    lettering.height = max(lettering.height, label.area.bottom())
  }

  lettering
}

// Of the nearest places that are free, it takes the one that hides the fewest `others`.
// There's always one in the end, below the chart.
fn find_room(
  usual: Label,
  dot: Point,
  scale: F64,
  chart: Chart,
  taken: [Area],
  others: [Area],
) -> Label {
  var gap = dot_clearance
  loop {
    free = usual.around(dot, scale, gap, chart.width)
      .filter(it => not taken.any(area => area.touches(it.area)))
    best = copy free.min_by(
      it => (it.area.bottom() > chart.height, others.count(area => area.touches(it.area)))
    )
    if best is some(label) { return label }
    gap += 0.5 * scale * usual_size
  }
}
