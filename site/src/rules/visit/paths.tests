import random
import ../fixtures { AnyClub, FewBooks, cards_of, club, few_books, ids, strung_out_cards }
import ../shop/regulars { Card }

// Each path as the books that it lands on.
fn paths(cards: [Card], from: Int, to: Int, rejected: [Int] = []) -> List<List<Int>> {
  found = find_paths(Links(cards), BookId(from), BookId(to), ids(rejected))
  found.map(path => path.steps.map(step => Int(step.to)))
}

fn chain(books: [Int]) -> List<Card> {
  var cards = List<Card>()
  for i in 1..books.size {
    cards += club("{books[i - 1]} to {books[i]} no.", 4, books[i - 1..i + 1])
  }

  cards
}

test "a path has at most four stones" {
  cards = chain([1, 2, 3, 4, 5, 6, 7])
  expect paths(cards, 1, 6) == [[2, 3, 4, 5, 6]]
  expect paths(cards, 1, 7).is_empty()
}

test "there's no path to the same book, to an unknown one, or in an empty shop" {
  expect paths(chain([1, 2]), 1, 1).is_empty() and paths(chain([1, 2]), 1, 8).is_empty()
  expect paths([], 1, 2).is_empty()
}

test "a rejected book is gone round, even if that leaves no way at all" {
  cards = chain([1, 2, 5]) + chain([1, 3, 4, 5])
  expect paths(cards, 1, 5)[0] == [2, 5]
  expect paths(cards, 1, 5, [2]) == [[3, 4, 5]]
  expect paths(cards, 1, 5, [2, 4]).is_empty()
}

test "a bestseller makes the shortest path, which is only offered as a last resort" {
  cards = (chain([1, 2, 3, 4]) + club("others", 30, [])).map(it => Card {
    ..it,
    loved: it.loved + ids([9]),
  })

  expect paths(cards, 1, 4) == [[9, 4], [2, 3, 4]]

  found = find_paths(Links(cards), BookId(1), BookId(4), [])
  expect worth_offering(found) == [found[1]] and worth_offering([found[0]]) == [found[0]]
}

test "of two equal stones, the path takes the one that readers don't give up on" {
  cards = chain([1, 2, 4]) + chain([1, 3, 4])
  expect paths(cards + club("others", 3, [], [2]), 1, 4) == [[3, 4]]
  expect paths(cards + club("others", 3, [], [3]), 1, 4) == [[2, 4]]
}

test "for each limit on stones, the search does as well as trying every route" (
  clubs: List<AnyClub>,
  rejected: FewBooks,
) {
  links = Links(cards_of(clubs) + club("others", 20, []))
  for to in 1..few_books {
    found = find_paths(links, BookId(0), BookId(to), ids([rejected]))
    expect found.all(path => path.strain == path.steps.sum(step => strain_of(step, links)))
    for limit in 1..=5 {
      best = found.filter(path => path.steps.size <= limit).last()?.strain
      expect best == least_strain(links, 0, to, [0, rejected], limit)
    }
  }
}

const many_books = 30

test "in a shop of thirty books, the search does as well as trying every route" (seed: u32) {
  set_time_limit(120s)
  var rng = random.new(seed)
  links = Links(strung_out_cards(edit rng, many_books))
  from = 2 + rng.below(many_books - 1)
  var rejected = List.filled_by(rng.below(5), _ => 2 + rng.below(many_books - 1))
  if rng.chance(0.7) { rejected.push(1) }  // Without the bestseller, some books are out of reach.
  for to in 1..=many_books {
    if to == from { continue }
    found = find_paths(links, BookId(from), BookId(to), ids(rejected))
    expect worth_offering(found).last() == found.last()
    for limit in 1..=5 {
      best = found.filter(path => path.steps.size <= limit).last()?.strain
      expect best == least_strain(links, from, to, rejected + [from], limit)
    }
  }
}

test "a shorter path is offered until it's over three times as hard" {
  found = [301, 300, 100].map(strain => Path { strain })
  expect worth_offering(found) == found[1..] and worth_offering([]).is_empty()
}

fn least_strain(links: Links, from: Int, to: Int, barred: [Int], steps: Int) -> Int? {
  if from == to { return 0 }
  if steps == 0 { return none }
  var strains = List<Int>()
  for next in 0..=many_books {
    if barred.has(next) { continue }
    step = step_between(links, BookId(from), BookId(next)) else continue
    rest = least_strain(links, next, to, barred + [next], steps - 1) else continue
    strains.push(strain_of(step, links) + rest)
  }

  strains.min()
}
