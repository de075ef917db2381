// Finds room on the map for each step's count of readers.
import ../counting/steps { Step }
import ./charts { Chart, Point, distance }
import ./labels { Area }

// A count may stand beside its road, and `foot` is then the point of the road that it's tied to.
pub data Tally { readers: Int, center: Point, foot: Point, radius: F64 }

pub fn Tally.area(self) -> Area { Area.around(@center, @radius + 1.0) }

const stride = 4.0

// Any further from its road, and it would seem to be another's.
const most_strides_aside = 12

// `taken` has the labels and the dots. Where there's no room, a count covers as little as it can.
pub fn place_tallies(chart: Chart, route: [Step], taken: [Area]) -> List<Tally> {
  var tallies = List<Tally>()
  for step in route {
    from = chart.places.get(step.from) else continue
    to = chart.places.get(step.to) else continue
    in_the_way = taken + tallies.map(it => it.area())
    spots = spots_for(step.link.readers, from, to).filter(it => it.area().is_on(chart))
    tallies.push(
      spots.first_where(spot => not in_the_way.any(it => it.touches(spot.area())))
        else spots.min_by(spot => in_the_way.sum(it => it.overlap(spot.area())))
        else panic("a road is on the chart")
    )
  }

  tallies
}

// The best comes first. That's on the road rather than beside it, and then near its middle.
fn spots_for(readers: Int, from: Point, to: Point) -> List<Tally> {
  radius = max(9.0, 3.0 * F64("{readers}".size + 1))
  length = distance(from, to)
  (across, down) = ((to.x - from.x) / length * stride, (to.y - from.y) / length * stride)
  most_along = (0.4 * length / stride).to_int_clamped(0, 40)

  var spots = List<Tally>()
  for aside in outward(most_strides_aside) {
    for along in outward(most_along) {
      foot = Point {
        x: (from.x + to.x) / 2.0 + along * across,
        y: (from.y + to.y) / 2.0 + along * down,
      }

      center = Point { x: foot.x - aside * down, y: foot.y + aside * across }
      spots.push(Tally { readers, center, foot, radius })
    }
  }

  spots
}

// Returns 0, 1, -1, 2, -2 and so on.
fn outward(most: Size) -> List<F64> {
  List.filled_by(2 * most + 1, i => F64(if i % 2 == 1 { (i + 1) / 2 } else { -i / 2 }))
}
