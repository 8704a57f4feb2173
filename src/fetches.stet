// Fetching a piece by its number. A holder's fetch is counted, and is a repair.
import ./access { Caller }
import ./custodians { Custodian }
import ./matters { Piece, PieceId }
import ./names { Name }
import ./progress
import ./rejection { Rejection }
import ./state { State }

// Claims say who may fetch with this, and not with the code's own check.
pub spec fn is_entitled(state: State, caller: Caller, matter: Name) -> Bool {
  match caller {
    :staff => true
    :custodian(name) => state.is_holder(name, matter)
  }
}

// Returns the record of a piece that this caller may fetch.
pub fn find_piece(state: State, caller: Caller, id: PieceId) -> Piece {
  claim if not is_entitled(state, caller, id.matter) {
    fails :denied
  } else if state.pieces.row(id) is some(piece) {
    succeeds and result == piece
  } else {
    fails :missing
  }

  if not access.may_transfer(state, caller, id.matter) { fail Rejection.denied }
  state.pieces.get(id) else fail Rejection.missing
}

// Records that the custodian is about to be given the piece.
pub fn record(edit state: State, name: Name, id: PieceId) {
  claim if succeeds { (old state).is_holder(name, id.matter) }
  claim if (old state).is_consistent() and (old state).is_released(name) { fails :denied }

  // A holder gets any piece of its matter, unless it has a question open.
  claim if (old state).is_consistent() {
    succeeds
      == ((old state).is_holder(name, id.matter)
        and (old state).pieces.row(id) is not none
        and not ((old state).task_of(name) is some(task) and task.job is :ask(_)))
  }

  // No earlier pass or question vouches for the new copy, and a piece that's owed is still sent.
  claim if succeeds {
    (old state).copies.row((name, id)) is some(was)
      and state.copies.row((name, id)) is some(now)
      and now.status is not :sound
      and now.open_since is none
      and (was.status is :sound or now.without_failure() == was.without_failure())
      and (now.status is :unsent | :decayed) == (was.status is :unsent | :decayed)
  }

  // A firm can't pass an audit on our bytes unnoticed, if it should have had its own.
  claim if succeeds {
    (old state).copies.row((name, id)) is some(was)
      and state.copies.row((name, id)) is some(now)
      and now.audit == was.audit
      and now.has_failed_audit
        == (was.has_failed_audit
          or (was.audit is :waiting(_, _) and was.status is not :unsent | :decayed))
  }

  // Every fetch is counted, and changes no task or count of wrong answers.
  claim if succeeds {
    (old state).custodians.row(name) is some(was)
      and state.custodians.row(name) is some(now)
      and now.fetches == was.fetches + 1
      and now == Custodian { ..was, fetches: now.fetches }
  }

  // It changes no other custodian or copy.
  claim identical(state, State { ..old state, custodians: state.custodians, copies: state.copies })
  claim every other: Name {
    other == name or state.custodians.row(other) == (old state).custodians.row(other)
  }

  claim every key: (Name, PieceId) {
    key == (name, id) or state.copies.row(key) == (old state).copies.row(key)
  }

  claim if (old state).is_consistent() and succeeds { progress.makes_progress(old state, state) }

  // It may have been released while the master was read.
  _ = find_piece(state, :custodian(name), id)

  // Any piece may have the bytes that it was asked about, and so hide that it had lost its own. The
  // copy is tested as well as the task, so that it's protected even if the two disagree.
  var custodian = state.custodian(name), held = state.copy_of(name, id)
  if custodian.has_open_question() or held.open_since is not none { fail Rejection.unanswered }

  held.record_fetch(during: custodian.current_visit_number())
  state.replace_copy(name, id, held)
  custodian.fetches += 1
  state.custodians.put(name, custodian)
}
