// Proves that a custodian that does as it's asked is never refused. Nothing calls this code.
//
// `succeeds` says nothing of a call that panics, so each `before` shows that a check on the way
// passes. `never panics` would also take in the store's own checks, which can't be ruled out.
import ./copies { PieceCopy }
import ./custodians { Task }
import ./fetches
import ./matters { PieceId }
import ./names { Digest, Name }
import ./questions { Draw, Question }
import ./replies
import ./state { State }
import ./verdicts
import ./visits

pub fn next_is_accepted(edit state: State, name: Name, draw: Draw, now: Moment) {
  proved require state.is_consistent(), state.custodians.row(name)?.is_released == false

  claim succeeds
  claim before State.copy_of(seen, holder, id) { seen.copies.row((holder, id)) is not none }
  claim before State.piece(seen, id) { seen.pieces.row(id) is not none }
  claim before PieceCopy.ask(held, _, _) { not held.is_owed() }

  _ = visits.begin(edit state, name)
  _ = visits.next_step(edit state, name, draw, now)
}

pub fn receipt_is_accepted(edit state: State, name: Name, task: Task) {
  proved require state.is_consistent(), state.task_of(name) == task, task.job is :send

  claim succeeds
  claim before State.copy_of(seen, holder, id) { seen.copies.row((holder, id)) is not none }
  claim before PieceCopy.receive(held, _) { held.is_owed() }

  replies.confirm_receipt(edit state, name, task.id)
}

pub fn fetch_is_accepted(edit state: State, name: Name, id: PieceId) {
  proved require state.is_consistent(), state.is_holder(name, id.matter)
  proved require state.matters.row(id.matter) is some(matter)
    and id.number < matter.terms.piece_count()
  proved require if state.task_of(name) is some(task) { task.job is :send }

  claim succeeds
  claim before State.copy_of(seen, holder, piece) { seen.copies.row((holder, piece)) is not none }
  claim before PieceCopy.record_fetch(held, _) { held.open_since is none }

  fetches.record(edit state, name, id)
}

// This takes the steps of `talk.take_answer`, given an undamaged master.
pub fn answer_is_accepted(
  edit state: State,
  name: Name,
  task: Task,
  master: [u8],
  checksum: Digest,
) {
  proved require state.is_consistent(), state.task_of(name) == task, task.job is :ask(_)
  proved require state.pieces.row(task.piece) is some(piece)
    and piece.describes(master)
    and piece.size == master.size

  claim succeeds
  claim (state.copies.row((name, task.piece))?.status == :sound)
    == verdicts.is_right_answer(checksum, task, master)
  claim before State.copy_of(seen, holder, id) { seen.copies.row((holder, id)) is not none }
  claim before PieceCopy.record_answer(held, _, _) { held.open_since is not none }
  claim before Question.right_answer(question, _, bytes) {
    question.offset + question.length <= bytes.size
  }

  (asked, piece) = replies.open_question(state, name, task.id)
  replies.record_answer(edit state, name, verdicts.judge(asked, piece, master, checksum))
}
