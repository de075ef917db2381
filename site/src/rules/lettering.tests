import ../sample/sample
import ./charts { Point, distance }
import ./links { Links }
import ./steps { steps_along }

const web = Links(sample.shop.cards, sample.shop.books)

fn chart_of_sample() -> Chart {
  Chart(books.in_title_order(sample.shop.books).map(it => it.id), web)
}

test "the count of any link in the sample is on the map, and clear of every title and dot" {
  chart = chart_of_sample()
  for from in sample.shop.books.map(it => it.id) {
    for to in web.neighbors(from) {
      route = steps_along(web, [from, to])
      lettering = Lettering(chart, sample.shop.books, [from, to], route)
      [tally] = lettering.tallies else panic("a step has one count")
      expect tally.readers == route[0].link.readers and distance(tally.center, tally.foot) < 50.0
      expect lettering.titles.all((_, it) => not it.area.touches(tally.area()))
      expect chart.places.all((_, it) => distance(it, tally.center) > 22.0)
    }
  }
}

test "a count keeps to the middle of its road if that's clear, and is still shown if nowhere is" {
  chart = chart_of_sample()
  route = steps_along(web, ["The Odyssey", "Ulysses"].map(sample.id_of))
  (from, to) = (chart.places[route[0].from], chart.places[route[0].to])
  middle = Point { x: (from.x + to.x) / 2.0, y: (from.y + to.y) / 2.0 }
  expect place_tallies(chart, route, []).map(it => it.center) == [middle]
  expect place_tallies(chart, route, [Area.around(middle, 500.0)]).size == 1

  twice = place_tallies(chart, route + route, [])
  expect not twice[0].area().touches(twice[1].area())
}
