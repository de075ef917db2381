import ../../sample/sample
import ../fixtures { club, ids }

test "the sample's books all have room for their titles, and its roads are short" {
  chart = Chart(sample.shop.books.map(book => book.id), Links(sample.shop.cards))
  points = chart.places.values()
  expect points.size == sample.shop.books.size
  for i, point in points {
    expect 55.0 < point.x < chart.width - 55.0 and 15.0 < point.y < chart.height - 35.0
    expect points[..i].all(it => (it.x - point.x).abs() > 110.0 or (it.y - point.y).abs() > 45.0)
  }

  length = chart.roads.sum(road => distance(chart.places[road.from], chart.places[road.to]))
  expect length / F64(chart.roads.size) < 1.2 * cell_width
}

test "each link is one road, and two readers don't make one" {
  chart = Chart(ids([1, 2, 3]), Links(club("a", 3, [1, 2]) + club("b", 2, [2, 3])))
  expect chart.roads.map(road => Int(road.from) + Int(road.to)) == [3]
}

expect Chart([], Links([])).places.is_empty()
