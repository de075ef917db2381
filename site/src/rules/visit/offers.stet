// What a customer is offered. These take the whole visit, so that no caller can leave out its
// rejections, and package.stet keeps the screens from searching in any other way.
import ../counting/links { Links }
import ../counting/steps { Step, is_supported, steps_along }
import ../shop/books { BookId }
import ./paths { Path, find_paths, is_crossing, leads, strain_along, worth_offering }
import ./suggestions { Suggestion, are_echoes, score, suggest }
import ./visits { Visit }

// As much of the saved trail as the cards still support.
pub fn trail_of(links: Links, visit: Visit) -> List<BookId> {
  claim result.is_prefix_of(visit.trail)
  claim result.is_empty() == not (visit.trail.first() is some(first) and links.is_linked(first))
  claim every i in 1..result.size { links.between(result[i - 1], result[i]) is not none }
  claim if result.last() is some(last) and visit.trail.get(result.size) is some(next) {
    links.between(last, next) is none
  }

  claim every book in visit.rejected.entries() { not result.has(book) }

  match visit.trail.first() {
    some(first) if links.is_linked(first) =>
      [first] + steps_along(links, visit.trail).map(step => step.to)
    else => []
  }
}

pub fn next_books(links: Links, visit: Visit) -> List<Suggestion> {
  claim every it in result { not visit.rejected.has(it.step.to) }
  claim every it in result {
    trail = trail_of(links, visit)
    trail.last() == it.step.from
      and is_supported(it.step, links)
      and are_echoes(it.echoes, links, trail[..trail.size - 1], it.step.to)
      and it.score == score(links, trail, it.step.to)
  }

  claim every i in 1..result.size { result[i - 1].score >= result[i].score }
  claim every book: BookId {
    trail = trail_of(links, visit)
    is_near = trail.last() is some(last) and links.between(last, book) is not none
    (any it in result { it.step.to == book })
      == (is_near and not trail.has(book) and not visit.rejected.has(book))
  }

  suggest(links, trail_of(links, visit), visit.rejected.entries())
}

pub fn paths_for(links: Links, visit: Visit) -> List<Path> {
  claim every path in result {
    visit.familiar is some(from)
      and visit.daunting is some(to)
      and leads(path, links, from, to, visit.rejected.entries())
      and 1 <= path.steps.size <= 5
  }

  claim every path in result {
    every step in path.steps {
      not visit.rejected.has(step.from) and not visit.rejected.has(step.to)
    }
  }

  // Nobody is told that there's no way when there is one, and the last path is the gentlest of all.
  claim every route: List<Step> {
    if visit.familiar is some(from)
        and visit.daunting is some(to)
        and is_crossing(route, links, from, to, visit.rejected.entries()) {
      result.last() is some(path) and strain_along(path.steps, links) <= strain_along(route, links)
    }
  }

  (some(from), some(to)) = (visit.familiar, visit.daunting) else return []
  worth_offering(find_paths(links, from, to, visit.rejected.entries()))
}

// Returns the path with that many stones if it's on offer, and otherwise the gentlest.
pub fn path_with(offered: [Path], stones: Int?) -> Path? {
  claim if result is some(path) { offered.has(path) } else { offered.is_empty() }
  claim if stones is none { result == offered.last() }
  claim if offered.any(it => stones == it.steps.size - 1) {
    result is some(path) and stones == path.steps.size - 1
  }

  offered.first_where(it => stones == it.steps.size - 1) else offered.last()
}

// Whether there would be a path if nothing had been rejected.
pub fn are_joined(links: Links, from: BookId, to: BookId) -> Bool {
  claim result == any route: List<Step> { is_crossing(route, links, from, to, []) }

  not find_paths(links, from, to, []).is_empty()
}
