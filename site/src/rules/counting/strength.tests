const niche = Overlap { regulars: 100, loved_first: 10, loved_second: 8, loved_both: 5, put_off: 0 }

test "a link's strength is its surplus of readers, as a share of the two books' fans" {
  // Chance gives 0.8 of a reader, which leaves 4.2 out of (10 + 8 + 6) / 2.
  expect strength_of(niche) == 350
}

test "a bestseller with more shared readers is still the weaker link" {
  // Chance gives 8 readers, which leaves 1 out of (10 + 80 + 6) / 2.
  expect strength_of(Overlap { ..niche, loved_second: 80, loved_both: 9 }) == 20
}

test "readers who gave up weaken a link" {
  expect strength_of(Overlap { ..niche, put_off: 3 }) == 225
}

test "thirty readers who agree make a stronger link than three" {
  few = Overlap { regulars: 300, loved_first: 3, loved_second: 3, loved_both: 3, put_off: 0 }
  many = Overlap { ..few, loved_first: 30, loved_second: 30, loved_both: 30 }
  expect (strength_of(few), strength_of(many)) == (495, 818)
}
