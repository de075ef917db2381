// Chooses where a customer might go next. The last book on their trail decides which books are
// within a step, and the whole trail decides their order.
import ../counting/links { Links }
import ../counting/steps { Step, is_supported, step_between }
import ../shop/books { BookId }

pub data Suggestion {
  step: Step,
  echoes: List<Step>,  // The book's links with the rest of the trail, latest first.
  score: Int,
}

// There's an echo from each of the earlier books that's linked to this one, latest first, and it
// carries that very pair's link.
pub spec fn are_echoes(echoes: [Step], links: Links, earlier: [BookId], book: BookId) -> Bool {
  echoes.map(echo => echo.from)
      == earlier.reversed().filter(it => links.between(it, book) is not none)
    and every echo in echoes {
      earlier.has(echo.from) and echo.to == book and is_supported(echo, links)
    }
}

// The strength of the book's link from the last on the trail counts for a half, the one from the
// book before for a third, and so on back to the first.
pub spec fn score(links: Links, trail: [BookId], book: BookId) -> Int {
  range_list(0, trail.size).sum(at => say_of(links, trail, at, book))
}

spec fn say_of(links: Links, trail: [BookId], at: Int, book: BookId) -> Int {
  from = trail.get(at) else return 0
  link = links.between(from, book) else return 0
  steps_back = trail.size - 1 - at
  1000 * link.strength / (2 + steps_back)
}

pub fn suggest(links: Links, trail: [BookId], rejected: [BookId]) -> List<Suggestion> {
  claim every it in result {
    trail.last() == it.step.from
      and is_supported(it.step, links)
      and not rejected.has(it.step.to)
      and not trail.has(it.step.to)
  }

  claim every it in result {
    are_echoes(it.echoes, links, trail[..trail.size - 1], it.step.to)
  }

  claim every book: BookId {
    if trail.last() is some(last) and links.between(last, book) is not none {
      rejected.has(book) or trail.has(book) or any it in result { it.step.to == book }
    }
  }

  claim every it in result { it.score == score(links, trail, it.step.to) }
  claim every i in 1..result.size { result[i - 1].score >= result[i].score }

  here = trail.last() else return []
  var found = List<Suggestion>()
  nearby = links.neighbors(here)
  for at, book in nearby {
    invariant every seen in nearby[..at] {
      rejected.has(seen) or trail.has(seen) or any it in found { it.step.to == seen }
    }

    if rejected.has(book) or trail.has(book) { continue }
    found.push(Suggestion {
      step: step_between(links, here, book) else panic("a neighbor is linked"),
      echoes: echoes_of(links, trail[..trail.size - 1], book),
      score: add_up_score(links, trail, book),
    })
  }

  found.sort_by(it => (-it.score, links.is_bestseller(it.step.to), -it.step.link.readers))
  found
}

fn echoes_of(links: Links, earlier: [BookId], book: BookId) -> List<Step> {
  claim are_echoes(result, links, earlier, book)

  earlier.reversed().filter_map(from => step_between(links, from, book))
}

// Every book on the trail has a say. The latest counts for a half, the one before it for a third,
// the one before that for a quarter, and so on.
fn add_up_score(links: Links, trail: [BookId], book: BookId) -> Int {
  claim result == score(links, trail, book)

  var total = 0
  for i, from in trail {
    invariant total == range_list(0, i).sum(at => say_of(links, trail, at, book))

    link = links.between(from, book) else continue
    total += 1000 * link.strength / (trail.size - i + 1)
  }

  total
}

// Returns the bestsellers that aren't among the first `shown` suggestions, though they have more
// readers than one that is. The page owns up to these, so that its order doesn't look like a slip.
pub fn passed_over(links: Links, all: [Suggestion], shown: Size) -> List<Step> {
  if all.size <= shown { return [] }
  fewest = all[..shown].map(it => it.step.link.readers).min() else return []
  rest = all[shown..].map(it => it.step)
  rest.filter(step => links.is_bestseller(step.to) and step.link.readers > fewest)
}
