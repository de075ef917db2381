import random
import ../../sample/sample
import ../counting/links { Links }
import ../counting/steps { steps_along }
import ./charts { Point, distance }

const web = Links(sample.shop.cards, sample.shop.books)

fn chart_of_sample() -> Chart {
  Chart(books.in_title_order(sample.shop.books).map(it => it.id), web)
}

test "the count of any link in the sample is on the map, and clear of every title and dot" {
  chart = chart_of_sample()
  for from in sample.shop.books.map(it => it.id) {
    for to in web.neighbors(from) {
      route = steps_along(web, [from, to])
      lettering = Lettering(chart, sample.shop.books, [from, to], route)
      [tally] = lettering.tallies else panic("a step has one count")
      expect tally.readers == route[0].link.readers and distance(tally.center, tally.foot) < 50.0
      expect lettering.labels.all((_, it) => not it.area.touches(tally.area()))
      expect chart.places.all((_, it) => distance(it, tally.center) > 22.0)
    }
  }
}

test "a count keeps to the middle of its road if that's clear, and is still shown if nowhere is" {
  chart = chart_of_sample()
  route = steps_along(web, ["The Odyssey", "Ulysses"].map(sample.id_of))
  (from, to) = (chart.places[route[0].from], chart.places[route[0].to])
  middle = Point { x: (from.x + to.x) / 2.0, y: (from.y + to.y) / 2.0 }
  expect place_tallies(chart, route, []).map(it => it.center) == [middle]
  expect place_tallies(chart, route, [Area.around(middle, 500.0)]).size == 1

  twice = place_tallies(chart, route + route, [])
  expect not twice[0].area().touches(twice[1].area())
}

test "on any screen, the titles of any trail are readable, on the map and clear of each other" {
  chart = chart_of_sample()
  pixels = each(288.0, 358.0, 736.0, 1100.0, 1184.0)
  var rng = random.new(1)
  for length in 1..40 {
    var trail: List<BookId> = [sample.shop.books[rng.below(sample.shop.books.size)].id]
    while trail.size < length {
      trail.push(
        rng.choice(web.neighbors(trail[trail.size - 1]).filter(it => not trail.has(it))) else break
      )
    }

    lettering = Lettering(chart, sample.shop.books, trail, steps_along(web, trail))
      .enlarged(chart, trail, scale_for(chart, pixels))
    for id in trail {
      (size, area) = (lettering.labels[id].size, lettering.labels[id].area)
      expect size * pixels / chart.width >= 12.0
      expect area.left >= 0.0 and area.right() < chart.width + 0.01
      expect area.top >= 0.0 and area.bottom() <= lettering.height
      expect not trail.any(it => it != id and lettering.labels[it].area.touches(area))
      expect not lettering.tallies.any(it => it.area().touches(area))
      expect not trail.any(it => Area.around(chart.places[it], 7.0).touches(area))
    }
  }
}

test "a title with no spaces is cut short to fit a phone" {
  title = Label("W".repeat(80), Point { x: 0.0, y: 0.0 }, true)
  expect title.lines == ["W".repeat(20) + "…"]
}
