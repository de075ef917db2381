// What becomes of a card when two entries turn out to be one book.
import ./books { BookId }
import ./regulars { Card }

pub data Merge { gone: BookId, kept: BookId }

// Whether the card lists the entry that goes.
pub fn Merge.affects(self, card: Card) -> Bool { card.loved.has(@gone) or card.gave_up.has(@gone) }

pub fn Merge.applied_to(self, card: Card) -> Card {
  claim if @gone != @kept { is_merged(card, result, self) }

  if not @affects(card) { return card }
  loved = @relisted(card.loved)
  var gave_up = @relisted(card.gave_up)
  if loved.has(@kept) { gave_up.retain(id => id != @kept) }
  Card { ..card, loved, gave_up }
}

fn Merge.relisted(self, listed: [BookId]) -> List<BookId> {
  if listed.has(@kept) { return listed.filter(id => id != @gone) }
  listed.map(id => if id == @gone { @kept } else { id })
}

// A card that listed the entry that goes lists the kept one instead, as loved if it loved either,
// and says just what it did of every other book. Any other card is as it was.
pub spec fn is_merged(was: Card, now: Card, merge: Merge) -> Bool {
  (gone, kept) = (merge.gone, merge.kept)
  if not was.loved.has(gone) and not was.gave_up.has(gone) { return now == was }
  loves_either = was.loved.has(gone) or was.loved.has(kept)
  now.id == was.id
    and now.reader == was.reader
    and not now.loved.has(gone)
    and not now.gave_up.has(gone)
    and now.loved.has(kept) == loves_either
    and now.gave_up.has(kept) == not loves_either
    and every other: BookId {
      other == gone
        or other == kept
        or (now.loved.has(other) == was.loved.has(other)
          and now.gave_up.has(other) == was.gave_up.has(other))
    }
}
