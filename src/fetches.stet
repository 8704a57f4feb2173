// Fetching a piece by its number. A holder's fetch is a repair, so it has to be recorded.
import ./access { Caller }
import ./matters { Piece, PieceId }
import ./names { Name }
import ./rejection { Rejection }
import ./state { State }
import ./uploads

// Returns the record of a piece that this caller may fetch.
pub fn find_piece(state: State, caller: Caller, id: PieceId) -> Piece {
  if not uploads.may_transfer(state, caller, id.matter) { fail Rejection.denied }
  state.pieces.get(id) else fail Rejection.missing
}

// Records that the custodian is about to be given the piece.
pub fn record(edit state: State, name: Name, id: PieceId) {
  // It may have been released while the master was read.
  _ = find_piece(state, :custodian(name), id)

  // It could answer from our bytes, and so hide that it had lost its own.
  var held = state.copy_of(name, id)
  if held.open_since is not none { fail Rejection.unanswered }

  // Any other copy already has a repair or a question on the whole piece coming.
  if held.status is not :sound { return }

  // A visit leaves a repair's question to the next, unless the copy is due for one now.
  custodian = state.custodian(name)
  visit = custodian.visit_number()
  if custodian.visit is not none and not held.is_held_back() and visit < held.due_visit() {
    held.fetch_during(visit)
  } else {
    held.doubt()
  }

  state.copies.put((name, id), held)
}
