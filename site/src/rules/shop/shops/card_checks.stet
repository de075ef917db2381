// Whether a card will do.
part of shops

pub table CardProblem | message: Str {
  unsigned            | "A card needs a name, so that its reader only counts once."
  empty               | "List at least one book."
  contradictory       | "A book can't be both loved and given up on."
  no_room             | "The shop has no room for another card."
}

pub fn Shop.problem_filing(self, card: Card) -> CardProblem? {
  if @last_id >= highest_id and not @cards.any(it => it.id == card.id) { return :no_room }
  card_problem(@tidied(card))
}

pub fn card_problem(card: Card) -> CardProblem? {
  if name_key(card.reader).is_empty() { return :unsigned }
  listing_problem(card)
}

pub fn listing_problem(card: Card) -> CardProblem? {
  if card.loved.is_empty() and card.gave_up.is_empty() { return :empty }
  if card.loved.any(book => card.gave_up.has(book)) { return :contradictory }
  none
}

// A book can be removed while a card that lists it is being written.
fn Shop.tidied(self, card: Card) -> Card {
  Card { ..card, loved: @stocked(card.loved), gave_up: @stocked(card.gave_up) }
}

// Returns those of the books that the shop has, once each.
fn Shop.stocked(self, listed: [BookId]) -> List<BookId> {
  claim is_sound_list(result, @books)
  claim every id: BookId {
    result.has(id) == (listed.has(id) and is_stocked(id, @books))
  }

  var kept = List<BookId>()
  for id in listed {
    if @book(id) is not none and not kept.has(id) { kept.push(id) }
  }

  kept
}
