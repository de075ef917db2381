// Why the search misses nothing: after each round, it has done at least as well as any route of
// that many steps.
part of paths

spec fn reaches(ways: Map<BookId, Path>, book: BookId, strain: Int) -> Bool {
  ways.get(book) is some(path) and path.strain <= strain
}

spec fn beats_every_route(
  ways: Map<BookId, Path>,
  links: Links,
  from: BookId,
  rejected: [BookId],
  taken: Int,
) -> Bool {
  every route: List<Step> {
    if is_route(route, links, from, rejected) and route.size <= taken {
      reaches(ways, end_of(route, from), strain_along(route, links))
    }
  }
}

spec fn has_true_strains(ways: Map<BookId, Path>, links: Links) -> Bool {
  every _, path in ways {
    0 <= path.strain and path.strain == strain_along(path.steps, links)
  }
}

// No book is lost, and a way is only replaced by a gentler one that has `taken` steps.
spec fn improves_on(ways: Map<BookId, Path>, earlier: Map<BookId, Path>, taken: Int) -> Bool {
  every book: BookId {
    ways.get(book) == earlier.get(book)
      or (ways.get(book) is some(path)
        and path.steps.size == taken
        and not reaches(earlier, book, path.strain))
  }
}

spec fn can_take(step: Step, links: Links, from: BookId, rejected: [BookId]) -> Bool {
  step.from == from and is_supported(step, links) and not rejected.has(step.to)
}

// Nothing is to be gained by another step from a book that was reached with this strain.
spec fn goes_on_from(
  ways: Map<BookId, Path>,
  links: Links,
  book: BookId,
  strain: Int,
  rejected: [BookId],
) -> Bool {
  every step: Step {
    if can_take(step, links, book, rejected) {
      reaches(ways, step.to, strain + exact_strain(step, links))
    }
  }
}

// The search doesn't go on from a short path again, or step back onto a path's own books.
proof fn skipping_loses_nothing(
  ways: Map<BookId, Path>,
  links: Links,
  from: BookId,
  rejected: [BookId],
  taken: Int,
  end: BookId,
  path: Path,
) {
  require beats_every_route(ways, links, from, rejected, taken)
  require leads(path, links, from, end, rejected) and path.steps.size <= taken <= most_stones
  require path.strain == strain_along(path.steps, links)

  claim if path.steps.size < taken { goes_on_from(ways, links, end, path.strain, rejected) }
  claim reaches(ways, from, path.strain)
  claim every step in path.steps { reaches(ways, step.to, path.strain) }

  if path.steps.size < taken {
    prove every step: Step {
      if can_take(step, links, end, rejected) {
        reaches(ways, step.to, path.strain + exact_strain(step, links))
      }
    } by {
      beats_this_route(ways, links, from, rejected, taken, path.steps + [step])
    }
  }

  prove every size in 0..=path.steps.size {
    reaches(ways, end_of(path.steps[..size], from), path.strain)
  }

  prove end_of(path.steps[..0], from) == from
}

proof fn beats_this_route(
  ways: Map<BookId, Path>,
  links: Links,
  from: BookId,
  rejected: [BookId],
  taken: Int,
  route: List<Step>,
) {
  require beats_every_route(ways, links, from, rejected, taken)
  require is_route(route, links, from, rejected) and route.size <= taken <= most_stones

  claim reaches(ways, end_of(route, from), strain_along(route, links))
}

// A longer route is a shorter one and then a step, which the search has just tried.
proof fn one_more_step(
  ways: Map<BookId, Path>,
  further: Map<BookId, Path>,
  links: Links,
  from: BookId,
  rejected: [BookId],
  taken: Int,
) {
  require 0 <= taken <= most_stones and beats_every_route(ways, links, from, rejected, taken)
  require every book, way in ways {
    reaches(further, book, way.strain) and goes_on_from(further, links, book, way.strain, rejected)
  }

  claim beats_every_route(further, links, from, rejected, taken + 1)

  prove every route: List<Step> {
    if is_route(route, links, from, rejected) and route.size <= taken + 1 {
      reaches(further, end_of(route, from), strain_along(route, links))
    }
  } by {
    if route.last() is some(last) {
      shorter = route[..route.size - 1]
      beats_this_route(ways, links, from, rejected, taken, shorter)
      prove can_take(last, links, end_of(shorter, from), rejected)
      prove strain_along(route, links) == strain_along(shorter, links) + exact_strain(last, links)
    } else {
      beats_this_route(ways, links, from, rejected, taken, route)
    }
  }
}
