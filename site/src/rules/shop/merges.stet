// What becomes of a card when two entries turn out to be one book.
import ./books { Book, BookId }
import ./regulars { Card }
import ./soundness { is_sound_card, is_stocked }

pub data Merge { gone: BookId, kept: BookId }

// Whether the card lists the entry that goes.
pub fn Merge.affects(self, card: Card) -> Bool { card.loved.has(@gone) or card.gave_up.has(@gone) }

pub fn Merge.applied_to(self, card: Card) -> Card {
  claim if @gone != @kept { is_merged(card, result, self) }
  claim if has_no_repeat(card.loved) { has_no_repeat(result.loved) }
  claim if has_no_repeat(card.gave_up) { has_no_repeat(result.gave_up) }

  if not @affects(card) { return card }
  loved = @relisted(card.loved)
  var gave_up = @relisted(card.gave_up)
  if loved.has(@kept) { gave_up.retain(id => id != @kept) }
  Card { ..card, loved, gave_up }
}

fn Merge.relisted(self, listed: [BookId]) -> List<BookId> {
  claim if has_no_repeat(listed) { has_no_repeat(result) }

  if listed.has(@kept) { return listed.filter(id => id != @gone) }
  listed.map(id => if id == @gone { @kept } else { id })
}

// A card that listed the entry that goes lists the kept one instead, as loved if it loved either,
// and says just what it did of every other book. Any other card is as it was.
pub spec fn is_merged(was: Card, now: Card, merge: Merge) -> Bool {
  (gone, kept) = (merge.gone, merge.kept)
  if not was.loved.has(gone) and not was.gave_up.has(gone) { return now == was }
  loves_either = was.loved.has(gone) or was.loved.has(kept)
  now.id == was.id
    and now.reader == was.reader
    and not now.loved.has(gone)
    and not now.gave_up.has(gone)
    and now.loved.has(kept) == loves_either
    and now.gave_up.has(kept) == not loves_either
    and every other: BookId {
      other == gone
        or other == kept
        or (now.loved.has(other) == was.loved.has(other)
          and now.gave_up.has(other) == was.gave_up.has(other))
    }
}

spec fn has_no_repeat(listed: [BookId]) -> Bool {
  every later, id in listed {
    every earlier in 0..later { listed[earlier] != id }
  }
}

// A sound card stays sound among the books that are left.
pub proof fn stays_sound(was: Card, now: Card, merge: Merge, stock: [Book], left: [Book]) {
  require now == merge.applied_to(was)
  require is_sound_card(was, stock) and merge.gone != merge.kept and is_stocked(merge.kept, stock)
  require every book in stock { book.id == merge.gone or is_stocked(book.id, left) }
  claim is_sound_card(now, left)

  prove is_merged(was, now, merge)
  prove every id in now.loved { is_stocked(id, left) }
  prove every id in now.gave_up { is_stocked(id, left) }
}
