// How the tables fit together. `State.rules` proves that every change keeps these true, so other
// proofs may rely on them. None of this runs.
part of state

pub spec fn State.is_consistent(self) -> Bool {
  @has_uploaded_pieces()
    and @copies_are_assigned()
    and @holders_have_copies()
    and @tasks_fit_copies()
    and @copies_fit_visits()
    and @questions_have_tasks()
    and @copies_show_marks()
    and @passes_fit_visits()
    and @waits_fit_visits()
}

pub proof fn new_state_is_consistent() { claim State {}.is_consistent() }

// A matter has just the pieces that it counts as uploaded.
spec fn State.has_uploaded_pieces(self) -> Bool {
  every id: PieceId {
    (@pieces.row(id) is not none)
      == (@matters.row(id.matter) is some(matter) and id.number < matter.uploaded)
  }
}

// There's a copy only of an uploaded piece, and only for a holder or a custodian that was released.
spec fn State.copies_are_assigned(self) -> Bool {
  every name: Name, id: PieceId {
    if @copies.row((name, id)) is not none {
      @matters.row(id.matter) is some(matter)
        and id.number < matter.terms.piece_count() <= matter.uploaded
        and @custodians.row(name) is some(custodian)
        and (custodian.is_released or matter.holders.has(name))
    }
  }
}

// A holder hasn't been released, and has a copy of every piece, so the schedule leaves none out.
spec fn State.holders_have_copies(self) -> Bool {
  every name: Name, id: PieceId {
    if @matters.row(id.matter) is some(matter) and matter.holders.has(name) {
      @custodians.row(name)?.is_released == false
        and (if id.number < matter.terms.piece_count() { @copies.row((name, id)) is not none })
    }
  }
}

// An open task is about one of its custodian's own copies, and is the right one for that copy. A
// visit sets none on a copy that it has requested.
spec fn State.tasks_fit_copies(self) -> Bool {
  every name: Name {
    if @custodians.row(name) is some(custodian) and custodian.visit?.task is some(task) {
      @copies.row((name, task.piece)) is some(held)
        and @pieces.row(task.piece) is some(piece)
        and suits(task.job, held, piece, custodian.completed_visits)
        and held.requested_in != custodian.completed_visits + 1
    }
  }
}

// Only a sound copy that wasn't requested gets a spot check, of an eighth or more, and any other is
// asked for the whole piece. Only a suspect one is asked in a visit that has already dealt with it.
// A question that can clear a copy is on the whole piece, as is any that a visit after the order
// sets.
spec fn suits(job: Job, held: PieceCopy, piece: Piece, completed_visits: Int) -> Bool {
  match job {
    :send => held.status is :unsent | :decayed
    :ask(question) => held.open_since is not none
      and question.offset + question.length <= piece.size <= 8 * question.length
      and ((held.status is :sound and held.requested_in is none) or question.length == piece.size)
      and (held.status is :suspect or held.visit <= completed_visits)
      and (if held.audit is :waiting(first_visit, can_clear) {
        if can_clear { question.length == piece.size } else { first_visit > completed_visits + 1 }
      })
  }
}

// No copy is dated by a visit that's still to come, or requested before its latest task.
spec fn State.copies_fit_visits(self) -> Bool {
  every name: Name, id: PieceId {
    if @copies.row((name, id)) is some(held) and @custodians.row(name) is some(custodian) {
      held.visit <= custodian.completed_visits + 1
        and (if held.requested_in is some(visit) {
          held.visit <= visit <= custodian.completed_visits + 1
        })
    }
  }
}

// A question that's open on a copy is its custodian's task, unless that custodian was released.
spec fn State.questions_have_tasks(self) -> Bool {
  every name: Name, id: PieceId {
    if @copies.row((name, id))?.open_since is not none {
      @is_released(name) or @custodians.row(name)?.visit?.task?.piece == id
    }
  }
}

// A holder's copy says whether its piece is marked.
spec fn State.copies_show_marks(self) -> Bool {
  every name: Name, id: PieceId {
    if @copies.row((name, id)) is some(held) and @is_holder(name, id.matter) {
      held.is_marked == @is_marked(id)
    }
  }
}

// No pass is dated by a visit that hasn't begun.
spec fn State.passes_fit_visits(self) -> Bool {
  every name: Name, id: PieceId {
    if @copies.row((name, id)) is some(held)
        and held.status is :sound | :suspect
        and @custodians.row(name) is some(custodian) {
      held.visit <= custodian.completed_visits
        or custodian.visit is not none
        or custodian.is_released
    }
  }
}

// A waiting copy hasn't passed in a visit that began after the order, and only an open question can
// clear it.
spec fn State.waits_fit_visits(self) -> Bool {
  every key: (Name, PieceId) {
    if @copies.row(key) is some(held) and held.audit is :waiting(first_visit, can_clear) {
      (if held.status is :sound | :suspect { held.visit < first_visit })
        and (if can_clear { held.open_since is not none })
    }
  }
}
