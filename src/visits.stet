// A custodian's visit. The server sets one task after another, until it has none left to set.
import ./copies { Status }
import ./custodians { Job, Task, Visit }
import ./matters { PieceId }
import ./names { Name, TaskId }
import ./rejection { Rejection }
import ./state { State }

pub type Step = task(Task) | done(visit: Size)

// Begins a visit, or resumes the one that's under way, and returns its number.
pub fn begin(edit state: State, name: Name) -> Size {
  var custodian = state.custodian(name)
  number = custodian.visit_number()
  if custodian.visit is none {
    custodian.visit = Visit {}
    state.custodians.put(name, custodian)
  }

  number
}

// Returns the task that's open, or else sets a new one, or else completes the visit.
pub fn next_step(edit state: State, name: Name, new_id: TaskId) -> Step {
  var custodian = state.custodian(name)
  var visit = custodian.visit else fail Rejection.away
  if visit.task is some(open) { return :task(open) }

  number = custodian.visit_number()
  (piece, job) = choose_work(state, name, number) else {
    custodian.completed_visits = number
    custodian.visit = none
    state.custodians.put(name, custodian)
    return :done(number)
  }

  task = Task { id: new_id, piece, job }
  visit.task = task
  custodian.visit = visit
  state.custodians.put(name, custodian)
  :task(task)
}

fn choose_work(state: State, name: Name, visit: Size) -> (PieceId, Job)? {
  (try longest_waiting(state, name, :unsent, visit), :send)
}

// Of the custodian's copies with this status that date from `last_visit` or earlier, returns the
// one that has waited longest.
fn longest_waiting(state: State, name: Name, status: Status, last_visit: Int) -> PieceId? {
  keys = state.copies
    .all_by(it => it.queue)
    .from((name, Int(status)))
    .through((name, Int(status), last_visit))
    .limit(1)
    .keys()
  (try keys.first()).1
}

// Returns the open task, provided that it's the one that the custodian is replying to.
pub fn open_task(state: State, name: Name, id: TaskId) -> Task {
  visit = state.custodian(name).visit else fail Rejection.stale
  task = visit.task else fail Rejection.stale
  if task.id != id { fail Rejection.stale }
  task
}

// Records that the custodian has stored the piece that it was sent.
pub fn confirm_receipt(edit state: State, name: Name, id: TaskId) {
  task = open_task(state, name, id)
  var custodian = state.custodian(name), held = state.copy_of(name, task.piece)
  held.receive(custodian.visit_number())
  state.copies.put((name, task.piece), held)
  if edit custodian.visit is some(visit) { visit.task = none }
  state.custodians.put(name, custodian)
}
