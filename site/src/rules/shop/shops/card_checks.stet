// Whether a card will do. One that's being written has to pass `problem_filing`, and one that's
// already in a shop, a backup or a stack has to pass `is_fit_to_keep`.
part of shops

pub table CardProblem | message: Str {
  unsigned            | "A card needs a name, so that its reader only counts once."
  empty               | "List at least one book."
  contradictory       | "A book can't be both loved and given up on."
  no_room             | "The shop has no room for another card."
}

// A book that's missing or repeated is no problem here, since the card is tidied as it's filed.
pub fn Shop.problem_filing(self, card: Card) -> CardProblem? {
  if @last_id >= highest_id and not @cards.any(it => it.id == card.id) { return :no_room }
  if name_key(card.reader).is_empty() { return :unsigned }
  listing_problem(@tidied(card))
}

// `known` has the ids of the shop's books.
pub fn is_fit_to_keep(card: Card, known: Set<BookId>) -> Bool {
  (not name_key(card.reader).is_empty() or once_passed_for_a_name(card.reader))
    and listing_problem(card) is none
    and are_distinct(card.loved)
    and card.loved.all(id => known.has(id))
    and are_distinct(card.gave_up)
    and card.gave_up.all(id => known.has(id))
}

// An earlier version kept the characters that can't be seen, and so took an emoji alone for a name
// if it had one. The cards that it filed like that are kept. Their key is empty, so they all count
// as one reader's.
pub fn once_passed_for_a_name(reader: Str) -> Bool { not letters_of(reader).is_empty() }

fn listing_problem(card: Card) -> CardProblem? {
  if card.loved.is_empty() and card.gave_up.is_empty() { return :empty }
  if card.loved.any(book => card.gave_up.has(book)) { return :contradictory }
  none
}

// A book can be removed while a card that lists it is being written.
fn Shop.tidied(self, card: Card) -> Card {
  Card { ..card, loved: @stocked(card.loved), gave_up: @stocked(card.gave_up) }
}

// Returns those of the books that the shop has, once each.
fn Shop.stocked(self, listed: [BookId]) -> List<BookId> {
  claim is_sound_list(result, @books)
  claim every id: BookId {
    result.has(id) == (listed.has(id) and is_stocked(id, @books))
  }

  var kept = List<BookId>()
  for id in listed {
    if @book(id) is not none and not kept.has(id) { kept.push(id) }
  }

  kept
}
