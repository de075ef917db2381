// Works out which books are linked. A Links is all that the customer's side of the page is told
// of the cards, so it holds only counts, and none of those is about fewer than several readers.
import ../shop/books { Book, BookId, in_title_order }
import ../shop/regulars { Card, Taste, gather }
import ./strength { Overlap, Strength, strength_of }

// How many different readers it takes to link two books.
pub const several = 3

// With fewer regulars than this, a bestseller would say too much about each one.
const crowd = 20

// What's known about going from one book to another.
pub type Link {
  pub readonly readers: Int,  // They loved both.
  pub readonly put_off: Int,  // They loved the first and gave up on the second, if several did.
  pub readonly strength: Strength,
}
  claim @readers >= several
  claim @put_off == 0 or @put_off >= several

pub type Links {
  by_book: Map<BookId, Map<BookId, Link>>,
  places: Map<BookId, Int>,  // In the order of titles.
  bestsellers: Set<BookId>,
  defeated: Map<BookId, Int>,
  regulars: Int,  // It's private, since a link with this many readers would tell on every one.
}
  claim every _, count in @defeated { count >= several }

pub fn Links.between(self, from: BookId, to: BookId) -> Link? { (try @by_book.get(from)).get(to) }

// The books that are one step from this one, in the order of titles, which settles every tie.
pub fn Links.neighbors(self, from: BookId) -> List<BookId> {
  claim every to: BookId { result.has(to) == (@between(from, to) is not none) }

  (@by_book.get(from) else return []).keys().sorted_by(it => (@places.get(it) else 0, Int(it)))
}

pub fn Links.is_linked(self, book: BookId) -> Bool {
  claim result == any other: BookId { @between(book, other) is not none }

  not (@by_book.get(book) else return false).is_empty()
}

// Each link is kept in both directions.
pub fn Links.count(self) -> Int { @by_book.keys().sum(book => @by_book[book].size) / 2 }

// Whether half of the regulars loved it.
pub fn Links.is_bestseller(self, book: BookId) -> Bool { @bestsellers.has(book) }

// How many readers gave up on it, if several did.
pub fn Links.gave_up_on(self, book: BookId) -> Int? {
  claim if result is some(count) { count > 2 }

  @defeated.get(book)
}

pub spec fn loved_both(tastes: [Taste], first: BookId, second: BookId) -> Int {
  tastes.count(taste => taste.loved.has(first) and taste.loved.has(second))
}

pub spec fn fans_of(tastes: [Taste], book: BookId) -> Int {
  tastes.count(taste => taste.loved.has(book))
}

pub spec fn defeated_by(tastes: [Taste], book: BookId) -> Int {
  tastes.count(taste => taste.gave_up.has(book) and not taste.loved.has(book))
}

// The fans of the first book who gave up on the second, or 0 if they're too few to be told of.
pub spec fn put_off_by(tastes: [Taste], first: BookId, second: BookId) -> Int {
  count = defeated_by(tastes.filter(taste => taste.loved.has(first)), second)
  if count >= 3 { count } else { 0 }
}

// Whether these are the readers' true figures for going from one book to the other.
pub spec fn is_true_of(overlap: Overlap, tastes: [Taste], from: BookId, to: BookId) -> Bool {
  overlap.regulars == tastes.size
    and overlap.loved_first == fans_of(tastes, from)
    and overlap.loved_second == fans_of(tastes, to)
    and overlap.loved_both == loved_both(tastes, from, to)
    and overlap.put_off == put_off_by(tastes, from, to)
}

// Two books are linked just when several readers loved both. The link has their exact number, and
// its strength comes from the true figures.
pub spec fn is_right(link: Link?, tastes: [Taste], from: BookId, to: BookId) -> Bool {
  match link {
    some(found) => from != to
      and found.readers == loved_both(tastes, from, to)
      and found.put_off == put_off_by(tastes, from, to)
      and any overlap: Overlap {
        is_true_of(overlap, tastes, from, to) and found.strength == strength_of(overlap)
      }
    none => from == to or loved_both(tastes, from, to) < 3
  }
}

// The stock only puts books in order. Without it, they go by their ids.
pub fn Links.new(cards: [Card], stock: [Book] = []) -> Links {
  claim every from: BookId {
    every to: BookId {
      is_right(result.between(from, to), gather(cards).values(), from, to)
    }
  }

  claim result.regulars == gather(cards).size
  claim every book: BookId {
    count = defeated_by(gather(cards).values(), book)
    if result.gave_up_on(book) is some(shown) { shown == count } else { count < 3 }
  }

  claim every book: BookId {
    result.is_bestseller(book)
      == (20 <= result.regulars <= 2 * fans_of(gather(cards).values(), book))
  }

  tastes = gather(cards).values()
  fans = count_fans(tastes)
  var by_book = Map<BookId, Map<BookId, Link>>()
  for book, _ in fans {
    invariant every from: BookId {
      by_book.has(from) == (fans.has(from) and not _rest.has(from))
    }

    invariant every from, links in by_book {
      every to: BookId { is_right(links.get(to), tastes, from, to) }
    }

    by_book[book] = links_from(book, tastes, fans)
  }

  prove every from: BookId {
    every to: BookId { fans.has(from) or loved_both(tastes, from, to) == 0 }
  } by {
    shared_fans_are_admirers(tastes, from, to)
  }

  bestsellers = find_bestsellers(fans, tastes.size)
  var places = Map<BookId, Int>()
  for place, book in in_title_order(stock) { places[book.id] = place }

  Links { by_book, places, bestsellers, defeated: count_defeated(tastes), regulars: tastes.size }
}

// The harm to rule out is a figure so small that it points at someone.
pub proof fn no_count_singles_out_one_or_two_readers(link: Link) {
  claim link.readers > 2 and link.put_off != 1 and link.put_off != 2
}

// Returns how many of these readers loved each book, if any did.
fn count_fans(tastes: [Taste]) -> Map<BookId, Int> {
  claim every book: BookId {
    (result.get(book) else 0) == tastes.count(it => it.loved.has(book))
  }

  var fans = Map<BookId, Int>()
  for taste in tastes {
    for book in taste.loved { fans.get_or_insert(book, 0) += 1 }
  }

  fans
}

fn links_from(from: BookId, tastes: [Taste], fans: Map<BookId, Int>) -> Map<BookId, Link> {
  proved require every book: BookId { (fans.get(book) else 0) == fans_of(tastes, book) }

  claim every to: BookId { is_right(result.get(to), tastes, from, to) }

  admirers = tastes.filter(taste => taste.loved.has(from))
  shared = count_fans(admirers)
  prove every to: BookId { (shared.get(to) else 0) == loved_both(tastes, from, to) } by {
    shared_fans_are_admirers(tastes, from, to)
  }

  var links = Map<BookId, Link>()
  for to, readers in shared {
    invariant every book: BookId {
      if _rest.has(book) {
        not links.has(book)
      } else {
        is_right(links.get(book), tastes, from, book)
      }
    }

    if to == from or readers < several { continue }
    put_off = count_put_off(admirers, to)
    strength = strength_of(Overlap {
      regulars: tastes.size,
      loved_first: admirers.size,
      loved_second: fans[to],
      loved_both: readers,
      put_off,
    })

    links[to] = Link { readers, put_off, strength }
  }

  links
}

pub proof fn shared_fans_are_admirers(tastes: [Taste], from: BookId, to: BookId) {
  claim loved_both(tastes, from, to)
    == tastes.filter(it => it.loved.has(from)).count(it => it.loved.has(to))
  claim loved_both(tastes, from, to) <= tastes.count(it => it.loved.has(from))

  if tastes.size > 0 {
    shared_fans_are_admirers(tastes[..tastes.size - 1], from, to)
  }
}

fn count_put_off(admirers: [Taste], book: BookId) -> Int {
  claim result == if defeated_by(admirers, book) >= 3 { defeated_by(admirers, book) } else { 0 }

  count = admirers.count(taste => taste.abandoned(book))
  if count >= several { count } else { 0 }
}

fn count_defeated(tastes: [Taste]) -> Map<BookId, Int> {
  claim every book: BookId {
    count = defeated_by(tastes, book)
    if result.get(book) is some(found) { found == count and count >= 3 } else { count < 3 }
  }

  var defeated = Map<BookId, Int>()
  for at, taste in tastes {
    invariant every it: BookId { (defeated.get(it) else 0) == defeated_by(tastes[..at], it) }

    for book in taste.gave_up {
      invariant every it: BookId {
        is_counted = taste.abandoned(it) and not _rest.has(it)
        (defeated.get(it) else 0) == defeated_by(tastes[..at], it) + if is_counted { 1 } else { 0 }
      }

      if taste.abandoned(book) { defeated.get_or_insert(book, 0) += 1 }
    }
  }

  defeated.retain((_, count) => count >= several)
  defeated
}

fn find_bestsellers(fans: Map<BookId, Int>, regulars: Int) -> Set<BookId> {
  claim every book: BookId {
    result.has(book) == (20 <= regulars <= 2 * (fans.get(book) else 0))
  }

  if regulars < crowd { return Set() }
  popular = fans.filter((_, count) => count * 2 >= regulars)
  prove every book: BookId {
    popular.has(book) == (regulars <= 2 * (fans.get(book) else 0))
  }

  Set.of(popular.keys())
}
