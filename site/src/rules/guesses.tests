const start = Moment.from_seconds(1_800_000_000)

fn after_five_wrong() -> Guesses {
  var guesses = Guesses()
  for _ in 0..5 { expect guesses.try_code("0000", "4321", start) == :wrong }

  guesses
}

test "a wait lasts exactly a minute, however many tries come during it" {
  var guesses = after_five_wrong()
  for (typed, passed) in [("4321", 0ms), ("0000", 30s), ("4321", 59_999ms)] {
    expect guesses.try_code(typed, "4321", start + passed) == :too_soon
  }

  expect guesses.try_code("4321", "4321", start + 1m) == :opened
}

test "a clock that's put back neither ends a wait nor drags it out" {
  var guesses = after_five_wrong()
  yesterday = start - 24h
  expect guesses.try_code("4321", "4321", yesterday) == :too_soon
  expect guesses.try_code("4321", "4321", yesterday + 1m) == :opened
}
