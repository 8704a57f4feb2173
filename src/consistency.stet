// How the tables fit together. `State.rules` proves that every change keeps these true, so other
// proofs may rely on them. None of this runs.
part of state

pub spec fn State.is_consistent(self) -> Bool {
  @has_uploaded_pieces()
    and @copies_are_assigned()
    and @holders_have_copies()
    and @tasks_fit_copies()
}

pub proof fn new_state_is_consistent() { claim State {}.is_consistent() }

// A matter has just the pieces that it counts as uploaded.
spec fn State.has_uploaded_pieces(self) -> Bool {
  every id: PieceId {
    (@pieces.row(id) is not none)
      == (@matters.row(id.matter) is some(matter) and id.number < matter.uploaded)
  }
}

// There's a copy only of an uploaded piece, and only for a holder or a custodian that was released.
spec fn State.copies_are_assigned(self) -> Bool {
  every name: Name, id: PieceId {
    if @copies.row((name, id)) is not none {
      @matters.row(id.matter) is some(matter)
        and id.number < matter.terms.piece_count() <= matter.uploaded
        and @custodians.row(name) is some(custodian)
        and (custodian.is_released or matter.holders.has(name))
    }
  }
}

// A holder hasn't been released, and has a copy of every piece, so the schedule leaves none out.
spec fn State.holders_have_copies(self) -> Bool {
  every name: Name, id: PieceId {
    if @matters.row(id.matter) is some(matter) and matter.holders.has(name) {
      @custodians.row(name)?.is_released == false
        and (if id.number < matter.terms.piece_count() { @copies.row((name, id)) is not none })
    }
  }
}

// An open task is about one of its custodian's own copies.
spec fn State.tasks_fit_copies(self) -> Bool {
  every name: Name {
    if @custodians.row(name) is some(custodian) and custodian.visit?.task is some(task) {
      @copies.row((name, task.piece)) is not none
    }
  }
}
