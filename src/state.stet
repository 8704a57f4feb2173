// The stored data, and the rules that every change to it has to follow.
import server/saved_state
import server/store
import ./matters { Matter, Piece, PieceId }
import ./names { Name }
import ./rejection { Rejection }

pub type State {
  pub matters: store.Table<Name, Matter> = store.Table(),
  pub pieces: store.Table<PieceId, Piece> = store.Table(),
}

pub State is store.Tables

pub const database = saved_state.Database<State>.new()

pub State is saved_state.Stored {
  // This runs after every change, and nothing is saved if a rule is broken.
  fn rules(before: State, after: State, edit tx: saved_state.Tx) {
    terms_are_fixed = after.matters.all_changes(before.matters, (_, was, now) => {
      was is none or was?.terms == now?.terms
    })

    tx.guard_rule("a matter is never removed, and its terms never change", terms_are_fixed)

    pieces_are_fixed = after.pieces.all_old_rows(before.pieces, _ => false)
    tx.guard_rule("a piece is never changed or removed", pieces_are_fixed)
  }
}

pub fn State.matter(self, name: Name) -> Matter { @matters.get(name) else fail Rejection.missing }
