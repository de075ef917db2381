// Corrects for bestsellers. A book that everybody lists shares readers with every other book, so
// a link is only as strong as the readers that it has beyond those that chance would give it.

// From 0, for no more than chance, to 1000, for two books that have just the same readers.
pub type Strength = Int where 0 <= it <= full_strength

pub const full_strength = 1000

// Every pair of books is given this many imaginary fans who loved only one of the two. So three
// readers who agree make a weaker link than thirty do.
const doubters = 6

// A browser can't store nearly this many cards, and the sums below can't overflow within it.
type Headcount = Int where 0 <= it <= 10_000_000

// How the regulars feel about two books, for someone going from one to the other.
pub data Overlap {
  regulars: Headcount,
  loved_first: Headcount,
  loved_second: Headcount,
  loved_both: Headcount,
  put_off: Headcount,  // They loved the first, and gave up on the second.
}

// The surplus of readers, as a share of the fans that the two books have on average.
pub fn strength_of(overlap: Overlap) -> Strength {
  fans = overlap.loved_first + overlap.loved_second + doubters
  min(2 * surplus(overlap) / fans, full_strength)
}

// It's in thousandths of a reader. Someone who was put off cancels half of a fan.
fn surplus(overlap: Overlap) -> Int {
  if overlap.regulars == 0 { return 0 }
  support = 1000 * overlap.loved_both - 500 * overlap.put_off
  by_chance = 1000 * overlap.loved_first * overlap.loved_second / overlap.regulars
  max(support - by_chance, 0)
}

pub table Closeness | label: Str {
  faint             | "Faint link"
  loose             | "Loose link"
  good              | "Good link"
  close             | "Close link"
}

pub table closeness_of(strength: Strength) -> Closeness {
  0..=39    => :faint
  40..=149  => :loose
  150..=299 => :good
  else      => :close
}

pub proof fn fans_elsewhere_never_help(overlap: Overlap, more_fans: Headcount) {
  require more_fans >= overlap.loved_second

  claim strength_of(Overlap { ..overlap, loved_second: more_fans }) <= strength_of(overlap)

  (first, second, regulars) = (overlap.loved_first, overlap.loved_second, overlap.regulars)
  if regulars > 0 {
    smaller_quotient(1000 * first * second, regulars, 1000 * first * more_fans, regulars)
    smaller_quotient(
      2 * surplus(Overlap { ..overlap, loved_second: more_fans }),
      first + more_fans + doubters,
      2 * surplus(overlap),
      first + second + doubters,
    )
  }
}

pub proof fn chance_gives_no_strength(overlap: Overlap) {
  require overlap.loved_both * overlap.regulars <= overlap.loved_first * overlap.loved_second

  claim strength_of(overlap) == 0
}

pub proof fn worse_figures_never_help(overlap: Overlap, worse: Overlap) {
  require worse.regulars == overlap.regulars and worse.loved_first == overlap.loved_first
  require worse.loved_both <= overlap.loved_both and worse.put_off >= overlap.put_off
  require worse.loved_second >= overlap.loved_second

  claim strength_of(worse) <= strength_of(overlap)

  halfway = Overlap { ..worse, loved_second: overlap.loved_second }
  fans = overlap.loved_first + overlap.loved_second + doubters
  smaller_quotient(2 * surplus(halfway), fans, 2 * surplus(overlap), fans)
  fans_elsewhere_never_help(halfway, worse.loved_second)
}

proof fn smaller_quotient(top: Int, bottom: Int, larger_top: Int, smaller_bottom: Int) {
  require 0 <= top <= larger_top and 1 <= smaller_bottom <= bottom

  claim top / bottom <= larger_top / smaller_bottom
}
