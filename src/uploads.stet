// Opening a matter and adding its pieces. Both can safely be repeated.
import ./damage
import ./matters { Matter, Piece, PieceId, Terms }
import ./names { Name }
import ./rejection { Rejection }
import ./state { State }

pub fn open_matter(edit state: State, name: Name, terms: Terms) -> Matter {
  claim if succeeds { result.terms == terms and state.matters.row(name) == result }

  if state.matters.get(name) is some(matter) {
    if matter.terms != terms { fail Rejection.exists }
    return matter
  }

  matter = Matter { terms }
  state.matters.insert(name, matter)
  matter
}

// Fails unless this is the matter's next piece, or is the same as one that it already has.
pub fn check_piece(state: State, id: PieceId, piece: Piece) {
  claim if succeeds and state.pieces.row(id) is some(known) { known == piece }

  matter = state.matter(id.matter)
  if id.number >= matter.terms.piece_count() { fail Rejection.missing }
  if id.number > matter.uploaded { fail Rejection.order }
  if piece.size != matter.terms.size_of_piece(id.number) { fail Rejection.size }
  if state.pieces.get(id) is some(known) and known != piece { fail Rejection.exists }
}

// Records a piece whose master has just been saved. If it's already on record, that mended it.
pub fn add_piece(edit state: State, id: PieceId, piece: Piece) {
  claim if succeeds { state.pieces.row(id) == piece }
  claim if succeeds and (old state).pieces.row(id) is not none { not state.is_marked(id) }
  claim every other: PieceId {
    if succeeds and other != id { state.is_marked(other) == (old state).is_marked(other) }
  }

  check_piece(state, id, piece)
  if state.pieces.has(id) { return damage.set_mark(edit state, id, false) }
  state.pieces.insert(id, piece)
  state.matters.put(id.matter, Matter { ..state.matter(id.matter), uploaded: id.number + 1 })
}
