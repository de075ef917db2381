// Slows down someone who is guessing the desk's code.
import json { Json }

const most_wrong = 5
const wait_time = 1m

// The wrong codes that have been given since the desk was last opened.
pub type Guesses { count: Size = 0, latest: Moment = Moment.epoch() }

pub Guesses is Json

pub fn Guesses.new() -> Guesses {
  claim result.count == 0

  Guesses {}
}

pub fn Guesses.is_waiting(self, now: Moment) -> Bool {
  claim result == (@count >= 5 and now < @latest + 60s)

  @count >= most_wrong and now < @latest + wait_time
}

pub type Verdict = opened | wrong | too_soon

pub fn Guesses.try_code(edit self, typed: Str, code: Str, now: Moment) -> Verdict {
  claim (result == :too_soon) == old @is_waiting(now)
  claim (result == :opened) == (typed == code and not old @is_waiting(now))
  claim match result {
    :opened => @count == 0
    :wrong => @count == old @count + 1 and @latest == now
    :too_soon => @count == old @count and (@latest == old @latest or now < old @latest)
  }

  // No try ends a wait, or keeps the bookseller out for over a minute, whatever the clock has done.
  claim if old @is_waiting(now) { @is_waiting(now) }
  claim not @is_waiting(now + 60s)

  if @is_waiting(now) {
    @latest = min(@latest, now)  // The clock may have been put back.
    return :too_soon
  }

  if typed == code {
    self = Guesses()
    return :opened
  }

  @count += 1
  @latest = now
  :wrong
}
