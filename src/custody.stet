// Which custodians keep which matters, how many verified copies that makes, and who may leave.
import ./copies { PieceCopy }
import ./custodians { Custodian }
import ./matters { Matter, PieceId }
import ./names { Name }
import ./rejection { Rejection }
import ./state { State }

// A release was refused, because this piece would have too few verified copies.
pub data TooFewCopies { piece: PieceId }

// Makes the custodian responsible for every piece of the matter. Doing it again changes nothing.
pub fn assign(edit state: State, matter_name: Name, name: Name) {
  var matter = state.matter(matter_name)
  if matter.uploaded < matter.terms.piece_count() { fail Rejection.incomplete }
  if matter.holders.has(name) { return }

  if not state.custodians.has(name) { state.custodians.insert(name, Custodian {}) }
  visit = state.active_custodian(name).visit_number()
  for number in 0..matter.terms.piece_count() {
    invariant every key: (Name, PieceId) {
      state.copies.row(key) == (old state).copies.row(key)
        or state.copies.row(key)?.status == :unsent
    }

    state.copies.insert((name, PieceId { matter: matter_name, number }), PieceCopy(visit))
  }

  matter.holders.push(name)
  state.matters.put(matter_name, matter)
}

// Counts the matter's holders whose copy of this piece is verified.
pub fn verified_copies(state: State, matter: Matter, id: PieceId, now: Moment) -> Size {
  matter.holders.count(
    holder => state.copy_of(holder, id).is_verified(matter.terms.recent_days, now)
  )
}

// Returns the first piece of the matter that has too few verified copies.
pub fn first_short_piece(state: State, name: Name, matter: Matter, now: Moment) -> PieceId? {
  for number in 0..matter.terms.piece_count() {
    id = PieceId { matter: name, number }
    if verified_copies(state, matter, id, now) < matter.terms.required_copies { return id }
  }

  none
}

// Returns a piece that would have too few verified copies without this custodian.
pub fn release_blocker(state: State, name: Name, now: Moment) -> PieceId? {
  for (matter_name, matter) in state.matters_held_by(name) {
    if first_short_piece(state, matter_name, matter.without(name), now) is some(id) { return id }
  }

  none
}

// A release is final, and doing it again changes nothing. The rows about the custodian's copies
// stay as a record, but only a matter's holders are ever counted.
pub fn release(edit state: State, name: Name, now: Moment) {
  custodian = state.custodian(name)
  if release_blocker(state, name, now) is some(piece) { fail TooFewCopies { piece } }

  for (matter_name, _) in state.matters_held_by(name) {
    invariant every other: Name {
      state.matters.row(other)?.terms == (old state).matters.row(other)?.terms
    }

    state.matters.put(matter_name, state.matter(matter_name).without(name))
  }

  state.custodians.put(name, Custodian { ..custodian, visit: none, is_released: true })
}
