// Finds stepping stones from a familiar book to a daunting one.
import ../counting/links { Links }
import ../counting/steps { Step, is_supported, step_between }
import ../shop/books { BookId }

part proofs/paths

pub const most_stones = 4

pub data Path { steps: List<Step> = [], strain: Int = 0 }

// The steps lead from one book to the other without a gap, each has the support of its readers,
// and none lands on a rejected book or on one that came before.
pub spec fn leads(path: Path, links: Links, from: BookId, to: BookId, rejected: [BookId]) -> Bool {
  steps = path.steps
  (steps.last()?.to else from) == to and every i, step in steps {
    step.from == (if i == 0 { from } else { steps[i - 1].to })
      and is_supported(step, links)
      and not rejected.has(step.to)
      and step.to != from
      and every earlier in 0..i { steps[earlier].to != step.to }
  }
}

// Any way at all to go on from a book by its links, so long as it lands on no rejected book.
pub spec fn is_route(steps: [Step], links: Links, from: BookId, rejected: [BookId]) -> Bool {
  every i, step in steps {
    step.from == (if i == 0 { from } else { steps[i - 1].to })
      and is_supported(step, links)
      and not rejected.has(step.to)
  }
}

pub spec fn end_of(steps: [Step], from: BookId) -> BookId { steps.last()?.to else from }

// A route from one book to another, by way of at most four stones.
pub spec fn is_crossing(
  steps: [Step],
  links: Links,
  from: BookId,
  to: BookId,
  rejected: [BookId],
) -> Bool {
  from != to
    and is_route(steps, links, from, rejected)
    and end_of(steps, from) == to
    and steps.size <= 5
}

pub spec fn strain_along(steps: [Step], links: Links) -> Int {
  steps.sum(step => exact_strain(step, links))
}

spec fn exact_strain(step: Step, links: Links) -> Int {
  opaque

  claim result >= 0

  weakness = 100_000 / (step.link.strength + 25)
  weakness * weakness * (step.link.readers + (links.gave_up_on(step.to) else 0)) / step.link.readers
}

// The first path has the fewest stones, and each later one has more but is gentler.
pub spec fn is_ever_gentler(paths: [Path]) -> Bool {
  every later, path in paths {
    every earlier in 0..later {
      paths[earlier].steps.size < path.steps.size and paths[earlier].strain > path.strain
    }
  }
}

pub fn find_paths(links: Links, from: BookId, to: BookId, rejected: [BookId]) -> List<Path> {
  claim every path in result { leads(path, links, from, to, rejected) }
  claim every path in result { 1 <= path.steps.size <= 5 }

  // Nobody is sent to a book that they turned down, or sent anywhere on one or two people's word.
  claim every path in result {
    every step in path.steps { not rejected.has(step.to) and step.link.readers > 2 }
  }

  // Whatever way there is, a path is found that's no longer and no harder.
  claim every route: List<Step> {
    if is_crossing(route, links, from, to, rejected) {
      any path in result {
        path.steps.size <= route.size and path.strain <= strain_along(route, links)
      }
    }
  }

  claim every path in result {
    0 <= path.strain and path.strain == strain_along(path.steps, links)
  }

  claim is_ever_gentler(result)

  if from == to { return [] }
  var gentlest = Map<BookId, Path>(), found = List<Path>()
  gentlest[from] = Path {}
  for stones in 0..most_stones + 1 {
    // Every route that the search keeps is already a sound path to the book that it ends at.
    invariant every end, path in gentlest {
      leads(path, links, from, end, rejected) and path.steps.size <= stones
    }

    // And no route of that many steps is gentler.
    invariant beats_every_route(gentlest, links, from, rejected, stones)
    invariant found.last() == gentlest.get(to)
    invariant is_ever_gentler(found)
    invariant every route: List<Step> {
      if is_crossing(route, links, from, to, rejected) and route.size <= stones {
        any path in found {
          path.steps.size <= route.size and path.strain <= strain_along(route, links)
        }
      }
    }

    gentlest = one_step_further(gentlest, links, from, rejected, stones)
    path = gentlest.get(to) else continue
    if path.steps.size == stones + 1 { found.push(path) }
  }

  found
}

// Leaves out the shortcuts that are far harder than the gentlest path. Those are nearly always a
// hop by way of a bestseller.
pub fn worth_offering(paths: [Path]) -> List<Path> {
  claim every path in result { paths.has(path) }
  claim every path in paths {
    result.has(path) == (path.strain <= 3 * paths[paths.size - 1].strain)
  }

  claim if paths.last() is some(last) and last.strain >= 0 { result.last() == last }

  gentlest = paths.last() else return []
  paths.filter(path => path.strain <= 3 * gentlest.strain)
}

// Given the gentlest way to each book in at most `taken` steps, returns the same for one step more.
fn one_step_further(
  gentlest: Map<BookId, Path>,
  links: Links,
  from: BookId,
  rejected: [BookId],
  taken: Int,
) -> Map<BookId, Path> {
  proved require every end, path in gentlest {
    leads(path, links, from, end, rejected) and path.steps.size <= taken
  }

  proved require has_true_strains(gentlest, links)
  proved require 0 <= taken <= most_stones
    and beats_every_route(gentlest, links, from, rejected, taken)

  claim every end, path in result {
    leads(path, links, from, end, rejected) and path.steps.size <= taken + 1
  }

  claim has_true_strains(result, links)
  claim beats_every_route(result, links, from, rejected, taken + 1)
  claim improves_on(result, gentlest, taken + 1)

  var further = copy gentlest
  for end, path in gentlest {
    invariant has_true_strains(further, links)
    invariant improves_on(further, gentlest, taken + 1)
    invariant every book, way in gentlest {
      _rest.has(book) or goes_on_from(further, links, book, way.strain, rejected)
    }

    proof skipping_loses_nothing(gentlest, links, from, rejected, taken, end, path)
    if path.steps.size < taken { continue }  // An earlier round went on from this one.
    nearby = links.neighbors(end)
    spec before = further
    for at, next in nearby {
      invariant has_true_strains(further, links)
      invariant improves_on(further, gentlest, taken + 1)
      invariant every book, way in before { reaches(further, book, way.strain) }
      invariant every step: Step {
        if can_take(step, links, end, rejected) and nearby[..at].has(step.to) {
          reaches(further, step.to, path.strain + exact_strain(step, links))
        }
      }

      if rejected.has(next) or next == from or path.steps.any(it => it.to == next) { continue }
      step = step_between(links, end, next) else panic("a neighbor is linked")
      strain = path.strain + strain_of(step, links)
      if further.get(next) is some(rival) and rival.strain <= strain { continue }
      further[next] = Path { steps: path.steps + [step], strain }
    }
  }

  proof one_more_step(gentlest, further, links, from, rejected, taken)
  further
}

// Strain grows with the square of a link's weakness, so that two easy steps beat one leap, and a
// bestseller is a last resort and not a shortcut to everywhere. A book that defeats a lot of
// readers makes a slippery stone, so that adds strain too.
fn strain_of(step: Step, links: Links) -> Int {
  claim result == exact_strain(step, links)

  weakness = 100_000 / (step.link.strength + 25)
  (supporters, defeated) = (step.link.readers, links.gave_up_on(step.to) else 0)
  weakness * weakness * (supporters + defeated) / supporters
}
