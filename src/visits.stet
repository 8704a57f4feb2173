// A custodian's visit. The server sets one task after another, until it has none left to set.
import ./copies { PieceCopy }
import ./custodians { Task, Visit }
import ./matters { PieceId }
import ./names { Name }
import ./questions { Draw }
import ./queues
import ./rejection { Rejection }
import ./schedule
import ./state { State }

pub type Step =
  | task(Task)
  // Nothing has changed. What happens next depends on whether it's been restored.
  | marked(PieceId)
  | done(visit: Size)

// Begins a visit, or resumes the one that's under way, and returns its number.
pub fn begin(edit state: State, name: Name) -> Size {
  claim if (old state).is_released(name) { fails :released }
  claim succeeds == ((old state).custodians.row(name)?.is_released == false)
  claim if succeeds { state.is_visiting(name) }

  var custodian = state.active_custodian(name)
  number = custodian.visit_number()
  if custodian.visit is none {
    share = state.copies.count_under(name).ceil_div(copies.visits_per_round)
    custodian.visit = Visit { spot_checks_left: share }
    state.custodians.put(name, custodian)
  }

  number
}

// Returns the task that's open, or else sets a new one, or else completes the visit. If it comes to
// a marked piece, it returns that instead.
pub fn next_step(edit state: State, name: Name, draw: Draw, now: Moment) -> Step {
  claim if (old state).is_released(name) { fails :released }
  claim succeeds == (old state).is_visiting(name)
  claim if succeeds and result is :done(number) {
    (old state).custodians.row(name) is some(was)
      and number == was.completed_visits + 1
      and state.custodians.row(name)?.completed_visits == number
  }

  // A visit requests every marked piece. Apart from those that it requested, it doesn't end with a
  // piece unsent, a repair or a question put off by a request, or a neighbor still in doubt.
  claim every id: PieceId {
    if (old state).is_consistent()
        and succeeds
        and result is :done(number)
        and state.copies.row((name, id)) is some(held) {
      held.requested_in == number
        or (held.status is :sound | :unproven
          and held.requested_in is none
          and not state.is_marked(id))
    }
  }

  // A visit that began after an order leaves a copy waiting only if that piece was sent, fetched
  // or requested in it.
  claim every id: PieceId {
    if (old state).is_consistent()
        and succeeds
        and result is :done(number)
        and state.copies.row((name, id)) is some(held)
        and waits_in(held, number) {
      held.requested_in == number or (held.status is :unproven and held.visit == number)
    }
  }

  // A marked piece is neither sent nor questioned, and no other is taken for one.
  claim if (old state).is_consistent() and succeeds {
    match result {
      :task(task) => not state.is_marked(task.piece)
      :marked(id) => state.is_marked(id) and identical(state, old state)
      :done(_) => true
    }
  }

  // A spot check never passes over a sound copy that was last questioned in an earlier visit.
  claim every other: PieceId {
    if (old state).task_of(name) is none
        and succeeds
        and result is :task(task)
        and queues.queued(state.copies, name, task.piece) is some(held)
        and queues.queued(state.copies, name, other) is some(rival)
        and held.status is :sound
        and rival.status is :sound
        and state.custodians.row(name) is some(custodian)
        and not waits_in(held, custodian.completed_visits + 1) {
      held.visit <= rival.visit
    }
  }

  claim if (old state).is_consistent() and succeeds and result is :task(task) {
    state.is_holder(name, task.piece.matter)
  }

  claim if (old state).is_consistent() and succeeds and result is :marked(id) {
    state.is_holder(name, id.matter)
  }

  // The task that it returns is the one that's saved, and asking again changes nothing.
  claim if succeeds and result is :task(task) { state.task_of(name) == task }
  claim if (old state).task_of(name) is some(task) {
    succeeds
      and (result == :task(task) or result == :marked(task.piece))
      and identical(state, old state)
  }

  // A new task has the ID that was drawn, and its question dates from now.
  claim if (old state).task_of(name) is none and succeeds and result is :task(task) {
    task.id == draw.id
      and (task.job is :send or state.copies.row((name, task.piece))?.open_since == now)
  }

  // The question after a delivery or a repair covers the whole piece, and comes in a later visit.
  claim if (old state).is_consistent()
      and succeeds
      and result is :task(task)
      and state.copies.row((name, task.piece)) is some(held)
      and held.status is :unproven {
    task.job is :ask(question)
      and question.offset == 0
      and state.pieces.row(task.piece)?.size == question.length
      and state.custodians.row(name) is some(custodian)
      and held.visit <= custodian.completed_visits
  }

  // So does the one after a request.
  claim if (old state).is_consistent()
      and succeeds
      and result is :task(task)
      and task.job is :ask(question)
      and state.copies.row((name, task.piece))?.requested_in is some(requested) {
    state.pieces.row(task.piece)?.size == question.length
      and state.custodians.row(name) is some(custodian)
      and requested <= custodian.completed_visits
  }

  var custodian = state.active_custodian(name)
  var visit = custodian.visit else fail Rejection.away
  if visit.task is some(open) {
    return if state.copy_of(name, open.piece).is_marked { :marked(open.piece) } else { :task(open) }
  }

  number = custodian.visit_number()
  piece = schedule.choose_piece(state, name, number, edit visit.spot_checks_left) else {
    custodian.completed_visits = number
    custodian.visit = none
    state.custodians.put(name, custodian)
    return :done(number)
  }

  var held = state.copy_of(name, piece)
  if held.is_marked { return :marked(piece) }
  size = state.piece(piece).size
  job = schedule.job_for(held, size, number, draw)
  if job is :ask(question) {
    held.ask(now, is_whole: question.length == size)
    state.copies.put((name, piece), held)
  }

  task = Task { id: draw.id, piece, job }
  visit.task = task
  custodian.visit = visit
  state.custodians.put(name, custodian)
  :task(task)
}

// Whether the copy is waiting in an audit that was ordered before this visit began.
spec fn waits_in(held: PieceCopy, visit: Int) -> Bool {
  held.audit is :waiting(first_visit, _) and first_visit <= visit
}
