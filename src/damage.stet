// The marks on pieces whose masters were found damaged, and haven't been seen whole since.
import ./matters { PieceId }
import ./names { Name }
import ./progress
import ./state { Copies, State }

pub data Mark {}

// Marks or unmarks a piece, and every holder's copy of it. Doing it again changes nothing.
pub fn set_mark(edit state: State, id: PieceId, is_marked: Bool) {
  spec holders = (old state).matters.row(id.matter)?.holders else []
  claim every other: PieceId {
    if succeeds {
      state.is_marked(other) == if other == id { is_marked } else { (old state).is_marked(other) }
    }
  }

  claim if succeeds {
    if (old state).is_marked(id) == is_marked {
      identical(state, old state)
    } else {
      is_mark_copied((old state).copies, state.copies, holders, id, is_marked)
    }
  }

  claim if (old state).matters.row(id.matter) is not none { succeeds }

  if state.marks.has(id) == is_marked { return }
  matter = state.matter(id.matter)
  if is_marked { state.marks.insert(id, Mark {}) } else { state.marks.remove(id) }
  for done, holder in matter.holders {
    invariant is_mark_copied(
      (old state).copies,
      state.copies,
      matter.holders[..done],
      id,
      is_marked,
    )

    state.copies.put((holder, id), state.copy_of(holder, id).with_mark(is_marked))
  }
}

// Whether all that has changed is the mark on these holders' copies of the piece.
spec fn is_mark_copied(
  before: Copies,
  after: Copies,
  holders: [Name],
  id: PieceId,
  is_marked: Bool,
) -> Bool {
  (every name: Name, other: PieceId {
    if other == id and holders.has(name) {
      before.row((name, other)) is some(was)
        and after.row((name, other)) == was.with_mark(is_marked)
    } else {
      after.row((name, other)) == before.row((name, other))
    }
  }) and progress.keeps_counts(before, after)
}

// Whether any of this custodian's matters has a mark.
pub spec fn affects(state: State, name: Name) -> Bool {
  any id: PieceId { state.is_marked(id) and state.is_holder(name, id.matter) }
}

// Returns the first marked piece of this custodian's matters, by matter name and then by number.
pub fn first_mark(state: State, name: Name) -> PieceId? {
  claim if result is some(id) { state.is_marked(id) and state.is_holder(name, id.matter) }
  claim every other: PieceId {
    if state.is_marked(other) and state.is_holder(name, other.matter) {
      result is some(id) and id <= other
    }
  }

  for id in state.marks.all().keys() {
    if state.matters.get(id.matter) is some(matter) and matter.holders.has(name) { return id }
  }

  none
}
