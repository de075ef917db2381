// How a visit is kept in the browser. The first versions noted no books, and had only `rejected`,
// so the notes are in a list beside it.
part of visits

data SavedVisit {
  trail: List<BookId> = [],
  rejected: List<BookId> = [],
  familiar: BookId? = none,
  daunting: BookId? = none,
  notes: List<Note> = [],
}

pub SavedVisit is Json { notes as "reasons" }

data Note { entry: BookId, book: BookKey }
pub Note is Json

pub Visit is StandIn {
  fn stand_in(self) -> SavedVisit {
    var notes = List<Note>()
    for entry, books in @rejected.by_entry { notes += books.map(book => Note { entry, book }) }

    SavedVisit {
      trail: @trail,
      rejected: @rejected.entries(),
      familiar: @familiar,
      daunting: @daunting,
      notes,
    }
  }

  // A visit that breaks its claims isn't read.
  fn from_stand_in(take saved: SavedVisit) -> Visit? {
    (trail, familiar, daunting) = (saved.trail, saved.familiar, saved.daunting)
    if not are_distinct(trail) { return none }
    var rejected = Rejections {}
    for entry in saved.rejected {
      if trail.has(entry) or familiar == entry or daunting == entry { return none }
      notes = saved.notes.filter(it => it.entry == entry)
      rejected.by_entry[entry] = Set.of(notes.map(it => it.book))
    }

    Visit { trail, rejected, familiar, daunting }
  }
}
