import ../fixtures { ids }

fn after_walking(trail: [Int]) -> Visit {
  var visit = Visit()
  visit.make([], :start(BookId(trail[0])))
  for i in 1..trail.size {
    visit.make([], :walk(BookId(trail[i - 1]), BookId(trail[i])))
  }

  visit
}

test "going back keeps the book that's gone back to" {
  var visit = after_walking([1, 2, 3, 4])
  visit.make([], :go_back(BookId(2)))
  expect visit.trail == ids([1, 2]) and visit.familiar == BookId(1)
}

test "a step that's taken twice, or that leads back, changes nothing" {
  var visit = after_walking([1, 2])
  visit.make([], :walk(BookId(1), BookId(2)))
  visit.make([], :walk(BookId(2), BookId(1)))
  expect visit == after_walking([1, 2])
}

test "a rejected book ends the trail, and can't be walked to until it's brought back" {
  var visit = after_walking([1, 2, 3])
  visit.make([], :reject(BookId(2)))
  visit.make([], :reject(BookId(2)))
  visit.make([], :walk(BookId(1), BookId(2)))
  expect visit.trail == ids([1]) and visit.rejected.entries() == ids([2])

  visit.make([], :reconsider(BookId(2)))
  visit.make([], :walk(BookId(1), BookId(2)))
  expect visit == after_walking([1, 2])
}

test "a saved visit that breaks the rules isn't read" {
  expect json.try_decode<Visit>(`{"trail": [1, 2], "rejected": [3]}`) is not none
  expect json.try_decode<Visit>(`{"trail": [1, 2], "rejected": [2]}`) is none
  expect json.try_decode<Visit>(`{"rejected": [2], "familiar": 2}`) is none
  expect json.try_decode<Visit>(`{"rejected": [2], "daunting": 2}`) is none
  expect json.try_decode<Visit>(`{"trail": [1, 2, 1]}`) is none
}

test "a visit is saved just as earlier versions saved it" {
  saved = `{"trail":[1],"rejected":[3,2],"familiar":1,"daunting":4,`
    + `"reasons":[{"entry":2,"book":{"title":"kim","author":"kipling"}}]}`
  visit = json.decode<Visit>(saved)
  expect json.encode(visit) == saved
  expect visit.in_shop([fixtures.book(5, "Kim", "Kipling")]).rejected.entries() == ids([3, 2, 5])
}

fn after_rejecting(stock: [Book], id: Int) -> Visit {
  var visit = Visit()
  visit.make(stock, :reject(BookId(id)))
  visit
}

test "a book that's entered again is rejected just if it has the same title and author" {
  (title, author, is_same) = each(
    ("Kim", "Kipling", true),
    ("KIM.\u{fe0f}", "kipling", true),
    ("Kym", "Kipling", false),
    ("Kim", "Ann", false),
    ("Kim", "", false),
  )

  visit = after_rejecting([fixtures.book(1, "Kim", "Kipling")], 1)
  expect visit.in_shop([fixtures.book(2, title, author)]).rejected.has(BookId(2)) == is_same
}

test "a title that a book was given after it was rejected isn't remembered" {
  var visit = after_rejecting([fixtures.book(1, "Kim")], 1)
  visit = visit.in_shop([fixtures.book(1, "Kym")])
  expect visit.in_shop([fixtures.book(2, "Kym"), fixtures.book(3, "Kim")]).rejected.entries()
    == ids([1, 3])
}

test "two entries of one book are rejected together, and brought back together" {
  stock = [fixtures.book(1, "Kim"), fixtures.book(2, "Kim\u{fe0f}"), fixtures.book(3, "Emma")]
  var visit = after_rejecting(stock, 1)
  visit.make(stock, :reject(BookId(3)))
  expect visit.rejected.entries() == ids([1, 2, 3])
  visit.make(stock, :reconsider(BookId(each(1, 2))))
  expect visit == after_rejecting(stock, 3)
}

test "bringing back a book that was merged away leaves the kept one rejected" {
  stock = [fixtures.book(1, "Kim"), fixtures.book(2, "Emma")]
  var visit = after_rejecting(stock, 1)
  visit.follow_merge(stock, Merge { gone: BookId(1), kept: BookId(2) })
  later = [stock[1], fixtures.book(3, "Kim")]
  expect visit.in_shop(later).rejected.entries() == ids([1, 2, 3])
  visit.make(later, :reconsider(BookId(3)))
  expect visit.rejected.entries() == ids([2])
}

type Few = Int where 1 <= it <= 4
data Turn { titles: [Few; 3], entry: Few, rejects: Bool }

test "whatever came before, a book is rejected just as the customer last said" (turns: List<Turn>) {
  var visit = Visit()
  for turn in turns {
    stock = List.filled_by(3, i => fixtures.book(i + 1, "Tale {turn.titles[i]}"))
    id = BookId(turn.entry)
    visit.make(stock, if turn.rejects { :reject(id) } else { :reconsider(id) })
    expect visit.in_shop(stock).rejected.has(id) == turn.rejects
    expect json.decode<Visit>(json.encode(visit)) == visit
  }
}
