// Fetching a piece by its number.
import ./access { Caller }
import ./matters { Piece, PieceId }
import ./rejection { Rejection }
import ./state { State }

// Returns the record of a piece that this caller may fetch.
pub fn find_piece(state: State, caller: Caller, id: PieceId) -> Piece {
  if caller is not :staff { fail Rejection.denied }
  state.pieces.get(id) else fail Rejection.missing
}
