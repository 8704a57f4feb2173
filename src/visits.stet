// A custodian's visit. The server sets one task after another, until it has none left to set.
import ./copies { Status }
import ./custodians { Job, Task, Visit }
import ./matters { PieceId }
import ./names { Name, TaskId }
import ./questions { Question }
import ./rejection { Rejection }
import ./state { State }

// Every piece is questioned within this many completed visits.
pub const visits_per_round = 10

// A wrong answer casts doubt on this many pieces to each side.
const doubt_radius = 2

pub type Step = task(Task) | done(visit: Size)

// Begins a visit, or resumes the one that's under way, and returns its number.
pub fn begin(edit state: State, name: Name) -> Size {
  var custodian = state.active_custodian(name)
  number = custodian.visit_number()
  if custodian.visit is none {
    share = state.copies.count_under(name).ceil_div(visits_per_round)
    custodian.visit = Visit { spot_checks_left: share }
    state.custodians.put(name, custodian)
  }

  number
}

// Returns the task that's open, or else sets a new one, or else completes the visit.
pub fn next_step(edit state: State, name: Name, new_id: TaskId, now: Moment) -> Step {
  var custodian = state.active_custodian(name)
  var visit = custodian.visit else fail Rejection.away
  if visit.task is some(open) { return :task(open) }

  number = custodian.visit_number()
  (piece, job) = choose_work(state, name, number, edit visit.spot_checks_left) else {
    custodian.completed_visits = number
    custodian.visit = none
    state.custodians.put(name, custodian)
    return :done(number)
  }

  if job is :ask(_) {
    var held = state.copy_of(name, piece)
    held.ask(now)
    state.copies.put((name, piece), held)
  }

  task = Task { id: new_id, piece, job }
  visit.task = task
  custodian.visit = visit
  state.custodians.put(name, custodian)
  :task(task)
}

fn choose_work(
  state: State,
  name: Name,
  visit: Size,
  edit spot_checks_left: Size,
) -> (PieceId, Job)? {
  // A piece isn't questioned in the visit that sent it, when it may not have reached a disk yet.
  doubtful = longest_waiting(state, name, :suspect, visit)
    else longest_waiting(state, name, :unproven, visit - 1)
  if doubtful is some(id) {
    return (id, :ask(questions.whole_piece(state.piece(id).size)))
  }

  // Each visit takes its share of the sound copies, and then any more that can't wait.
  last_visit = if spot_checks_left > 0 { visit - 1 } else { visit - visits_per_round }
  if longest_waiting(state, name, :sound, last_visit) is some(id) {
    if spot_checks_left > 0 { spot_checks_left -= 1 }
    return (id, :ask(questions.spot_check(state.piece(id).size)))
  }

  owed =
    longest_waiting(state, name, :decayed, visit) else longest_waiting(state, name, :unsent, visit)
  (try owed, :send)
}

// Of the custodian's copies with this status that date from `last_visit` or earlier, returns the
// one that has waited longest.
fn longest_waiting(state: State, name: Name, status: Status, last_visit: Int) -> PieceId? {
  keys = state.copies
    .all_by(it => it.queue)
    .from((name, Int(status)))
    .through((name, Int(status), last_visit))
    .limit(1)
    .keys()
  (try keys.first()).1
}

// Returns the open task, provided that it's the one that the custodian is replying to.
fn open_task(state: State, name: Name, id: TaskId) -> Task {
  visit = state.active_custodian(name).visit else fail Rejection.stale
  task = visit.task else fail Rejection.stale
  if task.id != id { fail Rejection.stale }
  task
}

// Records that the custodian has stored the piece that it was sent.
pub fn confirm_receipt(edit state: State, name: Name, id: TaskId) {
  task = open_task(state, name, id)
  if task.job is not :send { fail Rejection.stale }
  var custodian = state.active_custodian(name), held = state.copy_of(name, task.piece)
  held.receive()
  state.copies.put((name, task.piece), held)
  custodian.close_task()
  state.custodians.put(name, custodian)
}

pub fn open_question(state: State, name: Name, id: TaskId) -> (PieceId, Question) {
  task = open_task(state, name, id)
  :ask(question) = task.job else fail Rejection.stale
  (task.piece, question)
}

pub fn record_answer(edit state: State, name: Name, id: TaskId, is_right: Bool) {
  // A wrong answer makes no copy sound, and condemns the one that was asked about.
  claim if succeeds and not is_right {
    every holder: Name, piece: PieceId {
      if state.copies.row((holder, piece))?.status == :sound {
        (old state).copies.row((holder, piece))?.status == :sound
      }
    }
  }

  claim if succeeds and not is_right {
    (old state).custodians.row(name)?.visit?.task is some(task)
      and state.copies.row((name, task.piece))?.status == :decayed
  }

  (piece, _) = open_question(state, name, id)
  var custodian = state.active_custodian(name), held = state.copy_of(name, piece)
  held.record_answer(is_right, custodian.visit_number())
  state.copies.put((name, piece), held)
  if not is_right {
    custodian.wrong_answers += 1
    doubt_neighbors(edit state, name, piece)
  }

  custodian.close_task()
  state.custodians.put(name, custodian)
}

// Decay tends to take a run of pieces, so the neighbors are questioned in full, in this visit. Each
// one that fails widens the search again.
fn doubt_neighbors(edit state: State, name: Name, failed: PieceId) {
  piece_count = state.matter(failed.matter).terms.piece_count()
  first = max(failed.number - doubt_radius, 0)
  end = min(failed.number + doubt_radius + 1, piece_count)
  for number in first..end {
    invariant every key: (Name, PieceId) {
      state.copies.row(key) == (old state).copies.row(key)
        or ((old state).copies.row(key)?.status == :sound
          and state.copies.row(key)?.status == :suspect)
    }

    id = PieceId { matter: failed.matter, number }
    var held = state.copy_of(name, id)
    held.doubt()
    state.copies.put((name, id), held)
  }
}
