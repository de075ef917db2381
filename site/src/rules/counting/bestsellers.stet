// What the correction for bestsellers means for a box of cards. strength.stet proves such things
// of the formula, and these carry them over to the links that customers get.
import ../shop/books { Book }
import ../shop/regulars { Card, gather }
import ./links { Links, fans_of, is_true_of }
import ./steps { Step, is_supported }
import ./strength { Overlap, chance_gives_no_strength, strength_of, worse_figures_never_help }

// However many readers a link has, it has no strength unless the second book is loved by a larger
// share of the first one's fans than of all the regulars.
pub proof fn popularity_alone_gives_no_strength(cards: [Card], stock: [Book], step: Step) {
  require is_supported(step, Links(cards, stock))

  spec tastes = gather(cards).values()
  claim step.link.strength == 0
    or step.link.readers * tastes.size > fans_of(tastes, step.from) * fans_of(tastes, step.to)

  prove every overlap: Overlap {
    if is_true_of(overlap, tastes, step.from, step.to)
        and overlap.loved_both * overlap.regulars <= overlap.loved_first * overlap.loved_second {
      strength_of(overlap) == 0
    }
  } by {
    chance_gives_no_strength(overlap)
  }
}

pub proof fn being_on_every_list_gives_no_strength(cards: [Card], stock: [Book], step: Step) {
  require is_supported(step, Links(cards, stock))
  require fans_of(gather(cards).values(), step.to) == gather(cards).size

  claim step.link.strength == 0

  popularity_alone_gives_no_strength(cards, stock, step)
  links.shared_fans_are_admirers(gather(cards).values(), step.from, step.to)
}

// Of two links from one book, the one to the more popular book is only the stronger if it has more
// readers, or fewer who were put off.
pub proof fn the_more_popular_book_has_to_earn_its_lead(
  cards: [Card],
  stock: [Book],
  popular: Step,
  other: Step,
) {
  require is_supported(popular, Links(cards, stock)) and is_supported(other, Links(cards, stock))
  require popular.from == other.from
  require fans_of(gather(cards).values(), popular.to) >= fans_of(gather(cards).values(), other.to)
  require popular.link.readers <= other.link.readers and popular.link.put_off >= other.link.put_off

  claim popular.link.strength <= other.link.strength

  tastes = gather(cards).values()
  prove every overlap: Overlap {
    every worse: Overlap {
      if is_true_of(overlap, tastes, other.from, other.to)
          and is_true_of(worse, tastes, popular.from, popular.to) {
        strength_of(worse) <= strength_of(overlap)
      }
    }
  } by {
    worse_figures_never_help(overlap, worse)
  }
}
