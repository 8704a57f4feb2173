// Which piece a visit deals with next, and what its task is. README.md gives the order.
import ./copies { PieceCopy, Status }
import ./custodians { Job }
import ./matters { PieceId, PieceSize }
import ./names { Name }
import ./questions { Draw }
import ./queues
import ./state { State }

// After the pieces that damage has held back, questions come before sending, so that a long
// download doesn't hold them up.
pub fn choose_piece(
  state: State,
  name: Name,
  visit: Size,
  edit spot_checks_left: Size,
) -> PieceId? {
  if first_unrequested(state, name, visit) is some(id) { return id }

  // A piece isn't questioned in the visit that sent it, when it may not have reached a disk yet.
  doubtful = longest_unchecked(state, name, :suspect, visit)
    else longest_unchecked(state, name, :unproven, visit - 1)
  if doubtful is some(id) { return id }

  if first_unaudited(state, name, visit) is some(id) { return id }

  if spot_checks_left > 0 and longest_unchecked(state, name, :sound, visit - 1) is some(id) {
    spot_checks_left -= 1
    return id
  }

  longest_unchecked(state, name, :decayed, visit) else first_due(state, name, visit)
}

pub fn job_for(held: PieceCopy, size: PieceSize, visit: Size, draw: Draw) -> Job {
  match held.status {
    :unsent | :decayed => :send
    :sound if held.requested_in is none and not held.is_audited_in(visit) =>
      :ask(questions.spot_check(size, draw))
    :sound | :unproven | :suspect => :ask(questions.whole_piece(size))
  }
}

// Returns a copy that's held back, and that this visit hasn't requested. One that it has is left
// until the next visit even if its master is mended, so a disk that loses the mend can't trap it.
fn first_unrequested(state: State, name: Name, visit: Size) -> PieceId? {
  id = try queues.first_held_back(state.copies, name)
  if state.copy_of(name, id).requested_in == visit { none } else { id }
}

// Returns a copy on which this visit has yet to set an audit's question.
fn first_unaudited(state: State, name: Name, visit: Size) -> PieceId? {
  id = try queues.first_waiting(state.copies, name)
  if state.copy_of(name, id).is_audited_in(visit) { id } else { none }
}

// Of the custodian's copies with this status that date from `last_visit` or earlier, returns the
// one that has gone unchecked the longest.
fn longest_unchecked(state: State, name: Name, status: Status, last_visit: Int) -> PieceId? {
  claim if result is some(id) {
    queues.queued(state.copies, name, id) is some(held)
      and held.status == status
      and held.visit <= last_visit
  }

  claim every other: PieceId {
    if queues.queued(state.copies, name, other) is some(rival)
        and rival.status == status
        and rival.visit <= last_visit {
      result is some(id)
        and state.copies.row((name, id)) is some(held)
        and held.visit <= rival.visit
    }
  }

  id = try queues.first_with_status(state.copies, name, status)
  if state.copy_of(name, id).visit <= last_visit { id } else { none }
}

// Returns a copy that can't wait for a later visit. A visit doesn't end while there is one, so the
// schedule is kept whichever pieces `choose_piece` prefers.
fn first_due(state: State, name: Name, visit: Size) -> PieceId? {
  claim if result is none {
    every id: PieceId {
      if queues.queued(state.copies, name, id) is some(held) { held.due_visit() > visit }
    }
  }

  claim if result is some(id) {
    queues.queued(state.copies, name, id) is some(held) and held.due_visit() <= visit
  }

  id = try queues.soonest_due(state.copies, name)
  if state.copy_of(name, id).due_visit() <= visit { id } else { none }
}
