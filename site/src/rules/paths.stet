// Finds stepping stones from a familiar book to a daunting one.
import ./books { BookId }
import ./links { Links }
import ./steps { Step, is_supported, step_between }

pub const most_stones = 4

pub data Path { steps: List<Step> = [], strain: Int = 0 }

// The steps lead from one book to the other without a gap, each has the support of its readers,
// and none lands on a rejected book or on one that came before.
pub spec fn leads(path: Path, links: Links, from: BookId, to: BookId, rejected: [BookId]) -> Bool {
  steps = path.steps
  (steps.last()?.to else from) == to and every i, step in steps {
    step.from == (if i == 0 { from } else { steps[i - 1].to })
      and is_supported(step, links)
      and not rejected.has(step.to)
      and step.to != from
      and every earlier in 0..i { steps[earlier].to != step.to }
  }
}

// The first path has the fewest stones, and each later one has more but is gentler.
pub fn find_paths(links: Links, from: BookId, to: BookId, rejected: [BookId]) -> List<Path> {
  claim every path in result { leads(path, links, from, to, rejected) }
  claim every path in result { 1 <= path.steps.size <= 5 }

  // Nobody is sent to a book that they turned down, or sent anywhere on one or two people's word.
  claim every path in result {
    every step in path.steps { not rejected.has(step.to) and step.link.readers > 2 }
  }

  if from == to { return [] }
  var gentlest = Map<BookId, Path>(), found = List<Path>()
  gentlest[from] = Path {}
  for stones in 0..most_stones + 1 {
    // Every route that the search keeps is already a sound path to the book that it ends at.
    invariant every end, path in gentlest {
      leads(path, links, from, end, rejected) and path.steps.size <= stones
    }

    gentlest = one_step_further(gentlest, links, from, rejected, stones)
    path = gentlest.get(to) else continue
    if path.steps.size == stones + 1 { found.push(path) }
  }

  found
}

// Leaves out the shortcuts that are far harder than the gentlest path. Those are nearly always a
// hop by way of a bestseller.
pub fn worth_offering(paths: [Path]) -> List<Path> {
  claim every path in result { paths.has(path) }

  gentlest = paths.last() else return []
  paths.filter(path => path.strain <= 3 * gentlest.strain)
}

// Given the gentlest way to each book in at most `taken` steps, returns the same for one step more.
fn one_step_further(
  gentlest: Map<BookId, Path>,
  links: Links,
  from: BookId,
  rejected: [BookId],
  taken: Int,
) -> Map<BookId, Path> {
  proved require every end, path in gentlest {
    leads(path, links, from, end, rejected) and path.steps.size <= taken
  }

  claim every end, path in result {
    leads(path, links, from, end, rejected) and path.steps.size <= taken + 1
  }

  var further = copy gentlest
  for end, path in gentlest {
    if path.steps.size < taken { continue }  // An earlier round went on from this one.
    for next in links.neighbors(end) {
      if rejected.has(next) or next == from or path.steps.any(it => it.to == next) { continue }
      step = step_between(links, end, next) else panic("a neighbor is linked")
      strain = path.strain + strain_of(step, links)
      if further.get(next) is some(rival) and rival.strain <= strain { continue }
      further[next] = Path { steps: path.steps + [step], strain }
    }
  }

  further
}

// Strain grows with the square of a link's weakness, so that two easy steps beat one leap, and a
// bestseller is a last resort and not a shortcut to everywhere. A book that defeats a lot of
// readers makes a slippery stone, so that adds strain too.
fn strain_of(step: Step, links: Links) -> Int {
  weakness = 100_000 / (step.link.strength + 25)
  (supporters, defeated) = (step.link.readers, links.gave_up_on(step.to) else 0)
  weakness * weakness * (supporters + defeated) / supporters
}
