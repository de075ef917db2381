import ./fixtures { ids }

fn after_walking(trail: [Int]) -> Visit {
  var visit = Visit()
  visit.make(:start(BookId(trail[0])))
  for i in 1..trail.size { visit.make(:walk(BookId(trail[i - 1]), BookId(trail[i]))) }

  visit
}

test "going back keeps the book that's gone back to" {
  var visit = after_walking([1, 2, 3, 4])
  visit.make(:go_back(BookId(2)))
  expect visit.trail == ids([1, 2]) and visit.familiar == BookId(1)
}

test "a step that's taken twice, or that leads back, changes nothing" {
  var visit = after_walking([1, 2])
  visit.make(:walk(BookId(1), BookId(2)))
  visit.make(:walk(BookId(2), BookId(1)))
  expect visit == after_walking([1, 2])
}

test "a rejected book ends the trail, and can't be walked to until it's brought back" {
  var visit = after_walking([1, 2, 3])
  visit.make(:reject(BookId(2)))
  visit.make(:reject(BookId(2)))
  visit.make(:walk(BookId(1), BookId(2)))
  expect visit.trail == ids([1]) and visit.rejected == ids([2])

  visit.make(:reconsider(BookId(2)))
  visit.make(:walk(BookId(1), BookId(2)))
  expect visit == after_walking([1, 2])
}

test "a saved visit that breaks the rules isn't read" {
  expect json.try_decode<Visit>(`{"trail": [1, 2], "rejected": [3]}`) is not none
  expect json.try_decode<Visit>(`{"trail": [1, 2], "rejected": [2]}`) is none
}
