// Records a custodian's reply to its open task, which is a GOT or an ANSWER.
import ./copies { PieceCopy, Status }
import ./custodians { Task }
import ./matters { Piece, PieceId }
import ./names { Name, TaskId }
import ./progress
import ./rejection { Rejection }
import ./state { State }
import ./verdicts { Verdict }

// A wrong answer casts doubt on this many pieces to each side.
pub const doubt_radius = 2

// Returns the open task, provided that it's the one that the custodian is replying to.
fn open_task(state: State, name: Name, id: TaskId) -> Task {
  visit = state.active_custodian(name).visit else fail Rejection.stale
  task = visit.task else fail Rejection.stale
  if task.id != id { fail Rejection.stale }
  task
}

// Records that the custodian has stored the piece that it was sent.
pub fn confirm_receipt(edit state: State, name: Name, id: TaskId) {
  claim if (old state).is_released(name) { fails :released }
  claim succeeds
    == ((old state).task_of(name) is some(task) and task.id == id and task.job is :send)
  claim if succeeds { state.is_visiting(name) and state.task_of(name) is none }

  // The copy is then unproven, and dated by this visit, which hasn't been completed.
  claim if (old state).is_consistent() and succeeds {
    (old state).custodians.row(name) is some(custodian)
      and custodian.visit?.task is some(task)
      and state.copies.row((name, task.piece)) is some(held)
      and held.status is :unproven
      and held.visit == custodian.completed_visits + 1
  }

  task = open_task(state, name, id)
  if task.job is not :send { fail Rejection.stale }
  var custodian = state.active_custodian(name), held = state.copy_of(name, task.piece)
  held.receive(custodian.visit_number())
  state.copies.put((name, task.piece), held)
  custodian.close_task()
  state.custodians.put(name, custodian)
}

// Returns what an answer has to be judged against.
pub fn open_question(state: State, name: Name, id: TaskId) -> (Task, Piece) {
  claim if state.is_released(name) { fails :released }
  claim succeeds == (state.task_of(name) is some(task) and task.id == id and task.job is :ask(_))
  claim if succeeds {
    state.task_of(name) == result.0 and state.pieces.row(result.0.piece) == result.1
  }

  task = open_task(state, name, id)
  if task.job is not :ask(_) { fail Rejection.stale }
  (task, state.piece(task.piece))
}

// Whether it was judged against this custodian's open question, and the record of the piece that
// the question is about.
spec fn is_on_open_question(state: State, name: Name, verdict: Verdict) -> Bool {
  state.task_of(name) == verdict.task
    and verdict.task.job is :ask(_)
    and state.pieces.row(verdict.task.piece) == verdict.piece
}

pub fn record_answer(edit state: State, name: Name, verdict: Verdict) {
  claim if (old state).is_released(name) { fails :released }

  claim if succeeds { is_on_open_question(old state, name, verdict) }
  claim if (old state).is_consistent() and is_on_open_question(old state, name, verdict) {
    succeeds and state.is_visiting(name) and state.task_of(name) is none
  }

  // The verdict decides the copy that was asked about, and makes no other sound.
  claim if succeeds {
    state.copies.row((name, verdict.task.piece))?.status
      == if verdict.is_right { Status.sound } else { :decayed }
  }

  claim every key: (Name, PieceId) {
    if key != (name, verdict.task.piece) and state.copies.row(key)?.status == :sound {
      state.copies.row(key) == (old state).copies.row(key)
    }
  }

  // Any wrong answer fails a waiting copy, for good. Nothing more happens to one that's cleared.
  claim if succeeds {
    (old state).copies.row((name, verdict.task.piece)) is some(was)
      and state.copies.row((name, verdict.task.piece)) is some(now)
      and now.has_failed_audit
        == (was.has_failed_audit or (was.audit is :waiting(_, _) and not verdict.is_right))
      and (now.audit is :cleared)
        == (was.audit is :cleared or (was.audit is :waiting(_, true) and verdict.is_right))
  }

  // The report's count of wrong answers gives away a custodian that neither stores nor fetches.
  claim if succeeds and (old state).custodians.row(name) is some(was) {
    state.custodians.row(name) is some(now)
      and now.wrong_answers == was.wrong_answers + if verdict.is_right { 0 } else { 1 }
  }

  // After a wrong answer, none of its copies of the two pieces on each side is still sound.
  claim every id: PieceId {
    if (old state).is_consistent()
        and succeeds
        and not verdict.is_right
        and is_near(id, verdict.task.piece) {
      state.copies.row((name, id))?.status != :sound
    }
  }

  // It adds no copy, and leaves other custodians' alone.
  claim every holder: Name {
    state.copies.count_in(:under(holder)) == (old state).copies.count_in(:under(holder))
  }

  claim every holder: Name, id: PieceId {
    if succeeds and holder != name {
      state.copies.row((holder, id)) == (old state).copies.row((holder, id))
    }
  }

  claim if (old state).is_consistent() and succeeds { progress.makes_progress(old state, state) }

  if open_question(state, name, verdict.task.id) != (verdict.task, verdict.piece) {
    fail Rejection.stale
  }

  piece = verdict.task.piece
  var custodian = state.active_custodian(name), held = state.copy_of(name, piece)
  visit = custodian.visit_number()
  prove if (old state).is_consistent() {
    progress.allowance(held, visit) == progress.tasks_per_question
  }

  held.record_answer(verdict.is_right, visit)
  state.replace_copy(name, piece, held)
  if not verdict.is_right {
    custodian.wrong_answers += 1
    doubt_neighbors(edit state, name, piece)
  }

  custodian.close_task()
  state.custodians.put(name, custodian)
}

// Decay tends to take a run of pieces, so the neighbors are questioned in full, in this visit. Each
// one that fails widens the search again.
fn doubt_neighbors(edit state: State, name: Name, failed: PieceId) {
  claim every holder: Name, id: PieceId {
    if succeeds and (old state).matters.row(failed.matter) is some(matter) {
      if holder == name and is_near(id, failed) and id.number < matter.terms.piece_count() {
        is_doubted((old state).copies.row((holder, id)), state.copies.row((holder, id)))
      } else {
        state.copies.row((holder, id)) == (old state).copies.row((holder, id))
      }
    }
  }

  claim progress.adds_at_most((old state).copies, state.copies, name, progress.doubt_span)
  claim every holder: Name {
    state.copies.count_in(:under(holder)) == (old state).copies.count_in(:under(holder))
  }

  claim succeeds == ((old state).matters.row(failed.matter) is not none)

  piece_count = state.matter(failed.matter).terms.piece_count()
  first = max(failed.number - doubt_radius, 0)
  end = min(failed.number + doubt_radius + 1, piece_count)
  for number in first..end {
    invariant every holder: Name, id: PieceId {
      if holder == name and id.matter == failed.matter and first <= id.number < number {
        is_doubted((old state).copies.row((holder, id)), state.copies.row((holder, id)))
      } else {
        state.copies.row((holder, id)) == (old state).copies.row((holder, id))
      }
    }

    invariant progress.adds_at_most((old state).copies, state.copies, name, number - first)

    id = PieceId { matter: failed.matter, number }
    var held = state.copy_of(name, id)
    held.doubt()
    state.copies.put((name, id), held)
  }
}

// This has README.md's 2, so that a slip in `doubt_radius` can't change the rule too.
spec fn is_near(id: PieceId, other: PieceId) -> Bool {
  id.matter == other.matter and -2 <= id.number - other.number <= 2
}

spec fn is_doubted(was: PieceCopy?, now: PieceCopy?) -> Bool {
  was is some(earlier)
    and now is some(later)
    and later.status == (if earlier.status is :sound { Status.suspect } else { earlier.status })
    and later.visit == earlier.visit
    and later.checked_at == earlier.checked_at
    and later.open_since == earlier.open_since
    and later.is_marked == earlier.is_marked
    and later.requested_in == earlier.requested_in
    and later.audit == earlier.audit
    and later.has_failed_audit == earlier.has_failed_audit
}
