import ../fixtures { card, ids }

test "one reader's cards are merged, however they signed them" {
  regulars = gather([card("Ann Lee", [1, 2]), card("Bo", [2]), card(" ann LEE.", [2, 3], [4])])
  expect regulars.keys() == ["annlee", "bo"]
  expect regulars["annlee"] == Taste { loved: Set.of(ids([1, 2, 3])), gave_up: Set.of(ids([4])) }
}

test "loving a book outweighs giving up on it, whichever card came first" {
  (gave_up, loved) = (card("Ann", [], [1, 2]), card("Ann", [1]))
  for cards in [[gave_up, loved], [loved, gave_up]] {
    regulars = gather(cards)
    expect not regulars["ann"].abandoned(BookId(1)) and regulars["ann"].abandoned(BookId(2))
  }
}
