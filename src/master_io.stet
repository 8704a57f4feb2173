// Reads and saves masters, and keeps each piece's mark in step with what's found in its file.
import io
import server/listener
import server/rules
import server/saved_state
import server/slots
import ./damage
import ./masters { Damaged, Masters }
import ./matters { Piece, PieceId }
import ./names { Name }
import ./rejection { Rejection }
import ./requests
import ./state { State, database }
import ./uploads

// If the master is damaged, this marks the piece and fails with `Damaged`.
pub fn read_for_fetch(
  edit connection: listener.Connection,
  masters: Masters,
  id: PieceId,
  piece: Piece,
) -> List<u8> {
  claim if succeeds { piece.describes(result) }
  claim before damage.set_mark(_, marked, is_marked) {
    marked == id and was_found(id, piece, is_marked)
  }

  reserve_memory(edit connection, piece)
  with_master_locked(id, () => {
    read_and_unmark(masters, id, piece) catch Damaged(damaged) {
      save_mark(id)
      fail damaged
    }
  })
}

// If the master is damaged, this marks the piece, requests the visitor's copy and fails with
// `Damaged`. It fails with `:stale` instead if another connection has made that request, or has
// ended the visit.
pub fn read_for_visit(
  edit connection: listener.Connection,
  masters: Masters,
  visitor: Name,
  id: PieceId,
  piece: Piece,
) -> List<u8> {
  claim if succeeds { piece.describes(result) }
  claim before damage.set_mark(_, marked, is_marked) {
    marked == id and was_found(id, piece, is_marked)
  }

  claim before requests.request_piece(_, holder, requested) {
    holder == visitor and requested == id and was_found(id, piece, is_damaged: true)
  }

  reserve_memory(edit connection, piece)
  with_master_locked(id, () => {
    read_and_unmark(masters, id, piece) catch Damaged(damaged) {
      save_request(visitor, id)
      fail damaged
    }
  })
}

// Saves the master and then the piece's record, which takes away any mark.
pub fn save(masters: Masters, id: PieceId, piece: Piece, bytes: [u8]) {
  with_master_locked(id, () => {
    masters.save(id.matter, piece.digest, bytes)
    database.change(rules.no_caller(), (state, _) => uploads.add_piece(edit state, id, piece))
  })
}

// A piece is marked only if its master couldn't be read, and unmarked only if it could.
spec fn was_found(id: PieceId, piece: Piece, is_damaged: Bool) -> Bool {
  if is_damaged {
    Masters.read(id: id, piece: piece) failed _
  } else {
    Masters.read(id: id, piece: piece) returned _
  }
}

fn reserve_memory(edit connection: listener.Connection, piece: Piece) {
  connection.reserve_memory(2 * piece.size)  // The caller copies the bytes once.
}

// If this fails with `Damaged`, its caller has to save the mark before it gives up the lock.
fn read_and_unmark(masters: Masters, id: PieceId, piece: Piece) -> List<u8> {
  is_marked = database.state().marks.has(id)
  bytes = masters.read(id, piece) catch failure {
    // Every visit tries a marked master, so one whose reads hang mustn't stop them with ERR down.
    if failure is io.Error(fault) and not is_marked { fail fault }

    Log.line("the master of piece {id.number} of {id.matter} is damaged: upload it again")
    fail Damaged { piece: id }
  }

  if is_marked {
    database.change(rules.no_caller(), (state, _) => damage.set_mark(edit state, id, false))
  }

  bytes
}

fn save_mark(id: PieceId) {
  claim if succeeds {
    saved_state.Database.change returned _ and damage.set_mark(id: id, is_marked: true) returned _
  }

  save_damage(state => damage.set_mark(edit state, id, true))
}

// The mark is saved in the same change, whether or not a request is due.
fn save_request(visitor: Name, id: PieceId) {
  claim if succeeds {
    saved_state.Database.change returned _ and requests.request_piece returned true
  }

  is_requested = save_damage(state => requests.request_piece(edit state, visitor, id))
  if not is_requested { fail Rejection.stale }
}

// A mark is saved even when memory is full, since without it a release could still go through.
inline fn save_damage<R: Copy + Owned>(change: fn(edit State) -> R fails Rejection) -> R {
  database.change(rules.no_caller(), (state, tx) => {
    tx.allow_when_full()
    change(edit state)
  })
}

// A master's file and its mark change in two steps. Without the lock, a PUT and a read that overlap
// could leave a mark on a mended master, or take one off a damaged master.
inline fn with_master_locked<R, E>(id: PieceId, work: fn() -> R fails E) -> R {
  slots.run_when_free("{id.matter}/{id.number}", () => 1, forever, work) else fail Rejection.busy
}
