// A custodian's visit. The server sets one task after another, until it has none left to set.
import ./copies { PieceCopy, Status }
import ./custodians { Task, Visit }
import ./damage
import ./matters { Piece, PieceId }
import ./names { Name, TaskId }
import ./progress
import ./questions { Draw }
import ./queues
import ./rejection { Rejection }
import ./schedule
import ./state { State }
import ./verdicts { Verdict }

// A wrong answer casts doubt on this many pieces to each side.
const doubt_radius = 2

pub type Step =
  | task(Task)
  // Nothing has changed. What happens next depends on whether it's been restored.
  | marked(PieceId)
  | done(visit: Size)

// Begins a visit, or resumes the one that's under way, and returns its number.
pub fn begin(edit state: State, name: Name) -> Size {
  claim if (old state).is_released(name) { fails :released }
  claim succeeds == ((old state).custodians.row(name)?.is_released == false)
  claim if succeeds { state.is_visiting(name) }

  var custodian = state.active_custodian(name)
  number = custodian.visit_number()
  if custodian.visit is none {
    share = state.copies.count_under(name).ceil_div(copies.visits_per_round)
    custodian.visit = Visit { spot_checks_left: share }
    state.custodians.put(name, custodian)
  }

  number
}

// Returns the task that's open, or else sets a new one, or else completes the visit. If it comes to
// a marked piece, it returns that instead.
pub fn next_step(edit state: State, name: Name, draw: Draw, now: Moment) -> Step {
  claim if (old state).is_released(name) { fails :released }
  claim succeeds == (old state).is_visiting(name)
  claim if succeeds and result is :done(number) {
    (old state).custodians.row(name) is some(was)
      and number == was.completed_visits + 1
      and state.custodians.row(name)?.completed_visits == number
  }

  // A visit requests every marked piece. Apart from those that it requested, it doesn't end with a
  // piece unsent, a repair or a question put off by a request, or a neighbor still in doubt.
  claim every id: PieceId {
    if (old state).is_consistent()
        and succeeds
        and result is :done(number)
        and state.copies.row((name, id)) is some(held) {
      held.requested_in == number
        or (held.status is :sound | :unproven
          and held.requested_in is none
          and not state.is_marked(id))
    }
  }

  // A visit that began after an order leaves a copy waiting only if that piece was sent, fetched
  // or requested in it.
  claim every id: PieceId {
    if (old state).is_consistent()
        and succeeds
        and result is :done(number)
        and state.copies.row((name, id)) is some(held)
        and waits_in(held, number) {
      held.requested_in == number or (held.status is :unproven and held.visit == number)
    }
  }

  // A marked piece is neither sent nor questioned, and no other is taken for one.
  claim if (old state).is_consistent() and succeeds {
    match result {
      :task(task) => not state.is_marked(task.piece)
      :marked(id) => state.is_marked(id) and identical(state, old state)
      :done(_) => true
    }
  }

  // A spot check never passes over a sound copy that was last questioned in an earlier visit.
  claim every other: PieceId {
    if (old state).task_of(name) is none
        and succeeds
        and result is :task(task)
        and queues.queued(state.copies, name, task.piece) is some(held)
        and queues.queued(state.copies, name, other) is some(rival)
        and held.status is :sound
        and rival.status is :sound
        and state.custodians.row(name) is some(custodian)
        and not waits_in(held, custodian.completed_visits + 1) {
      held.visit <= rival.visit
    }
  }

  claim if (old state).is_consistent() and succeeds and result is :task(task) {
    state.is_holder(name, task.piece.matter)
  }

  claim if (old state).is_consistent() and succeeds and result is :marked(id) {
    state.is_holder(name, id.matter)
  }

  // The task that it returns is the one that's saved, and asking again changes nothing.
  claim if succeeds and result is :task(task) { state.task_of(name) == task }
  claim if (old state).task_of(name) is some(task) {
    succeeds
      and (result == :task(task) or result == :marked(task.piece))
      and identical(state, old state)
  }

  // A new task has the ID that was drawn, and its question dates from now.
  claim if (old state).task_of(name) is none and succeeds and result is :task(task) {
    task.id == draw.id
      and (task.job is :send or state.copies.row((name, task.piece))?.open_since == now)
  }

  // The question after a delivery or a repair covers the whole piece, and comes in a later visit.
  claim if (old state).is_consistent()
      and succeeds
      and result is :task(task)
      and state.copies.row((name, task.piece)) is some(held)
      and held.status is :unproven {
    task.job is :ask(question)
      and question.offset == 0
      and state.pieces.row(task.piece)?.size == question.length
      and state.custodians.row(name) is some(custodian)
      and held.visit <= custodian.completed_visits
  }

  // So does the one after a request.
  claim if (old state).is_consistent()
      and succeeds
      and result is :task(task)
      and task.job is :ask(question)
      and state.copies.row((name, task.piece))?.requested_in is some(requested) {
    state.pieces.row(task.piece)?.size == question.length
      and state.custodians.row(name) is some(custodian)
      and requested <= custodian.completed_visits
  }

  var custodian = state.active_custodian(name)
  var visit = custodian.visit else fail Rejection.away
  if visit.task is some(open) {
    return if state.copy_of(name, open.piece).is_marked { :marked(open.piece) } else { :task(open) }
  }

  number = custodian.visit_number()
  piece = schedule.choose_piece(state, name, number, edit visit.spot_checks_left) else {
    custodian.completed_visits = number
    custodian.visit = none
    state.custodians.put(name, custodian)
    return :done(number)
  }

  var held = state.copy_of(name, piece)
  if held.is_marked { return :marked(piece) }
  size = state.piece(piece).size
  job = schedule.job_for(held, size, number, draw)
  if job is :ask(question) {
    held.ask(now, is_whole: question.length == size)
    state.copies.put((name, piece), held)
  }

  task = Task { id: draw.id, piece, job }
  visit.task = task
  custodian.visit = visit
  state.custodians.put(name, custodian)
  :task(task)
}

// Whether the copy is waiting in an audit that was ordered before this visit began.
spec fn waits_in(held: PieceCopy, visit: Int) -> Bool {
  held.audit is :waiting(first_visit, _) and first_visit <= visit
}

// Returns the open task, provided that it's the one that the custodian is replying to.
fn open_task(state: State, name: Name, id: TaskId) -> Task {
  visit = state.active_custodian(name).visit else fail Rejection.stale
  task = visit.task else fail Rejection.stale
  if task.id != id { fail Rejection.stale }
  task
}

// Records that the custodian has stored the piece that it was sent.
pub fn confirm_receipt(edit state: State, name: Name, id: TaskId) {
  claim if (old state).is_released(name) { fails :released }
  claim succeeds
    == ((old state).task_of(name) is some(task) and task.id == id and task.job is :send)
  claim if succeeds { state.is_visiting(name) and state.task_of(name) is none }

  // The copy is then unproven, and dated by this visit, which hasn't been completed.
  claim if (old state).is_consistent() and succeeds {
    (old state).custodians.row(name) is some(custodian)
      and custodian.visit?.task is some(task)
      and state.copies.row((name, task.piece)) is some(held)
      and held.status is :unproven
      and held.visit == custodian.completed_visits + 1
  }

  task = open_task(state, name, id)
  if task.job is not :send { fail Rejection.stale }
  var custodian = state.active_custodian(name), held = state.copy_of(name, task.piece)
  held.receive(custodian.visit_number())
  state.copies.put((name, task.piece), held)
  custodian.close_task()
  state.custodians.put(name, custodian)
}

// Returns what an answer has to be judged against.
pub fn open_question(state: State, name: Name, id: TaskId) -> (Task, Piece) {
  claim if state.is_released(name) { fails :released }
  claim succeeds == (state.task_of(name) is some(task) and task.id == id and task.job is :ask(_))
  claim if succeeds {
    state.task_of(name) == result.0 and state.pieces.row(result.0.piece) == result.1
  }

  task = open_task(state, name, id)
  if task.job is not :ask(_) { fail Rejection.stale }
  (task, state.piece(task.piece))
}

// Whether it was judged against this custodian's open question, and the record of the piece that
// the question is about.
spec fn is_on_open_question(state: State, name: Name, verdict: Verdict) -> Bool {
  state.task_of(name) == verdict.task
    and verdict.task.job is :ask(_)
    and state.pieces.row(verdict.task.piece) == verdict.piece
}

pub fn record_answer(edit state: State, name: Name, verdict: Verdict) {
  claim if (old state).is_released(name) { fails :released }

  claim if succeeds { is_on_open_question(old state, name, verdict) }
  claim if (old state).is_consistent() and is_on_open_question(old state, name, verdict) {
    succeeds and state.is_visiting(name) and state.task_of(name) is none
  }

  // The verdict decides the copy that was asked about, and makes no other sound.
  claim if succeeds {
    state.copies.row((name, verdict.task.piece))?.status
      == if verdict.is_right { Status.sound } else { :decayed }
  }

  claim every key: (Name, PieceId) {
    if key != (name, verdict.task.piece) and state.copies.row(key)?.status == :sound {
      state.copies.row(key) == (old state).copies.row(key)
    }
  }

  // Any wrong answer fails a waiting copy, for good. Nothing more happens to one that's cleared.
  claim if succeeds {
    (old state).copies.row((name, verdict.task.piece)) is some(was)
      and state.copies.row((name, verdict.task.piece)) is some(now)
      and now.has_failed_audit
        == (was.has_failed_audit or (was.audit is :waiting(_, _) and not verdict.is_right))
      and (now.audit is :cleared)
        == (was.audit is :cleared or (was.audit is :waiting(_, true) and verdict.is_right))
  }

  // The report's count of wrong answers gives away a custodian that neither stores nor fetches.
  claim if succeeds and (old state).custodians.row(name) is some(was) {
    state.custodians.row(name) is some(now)
      and now.wrong_answers == was.wrong_answers + if verdict.is_right { 0 } else { 1 }
  }

  // After a wrong answer, none of its copies of the two pieces on each side is still sound.
  claim every id: PieceId {
    if (old state).is_consistent()
        and succeeds
        and not verdict.is_right
        and is_near(id, verdict.task.piece) {
      state.copies.row((name, id))?.status != :sound
    }
  }

  // It adds no copy, and leaves other custodians' alone.
  claim every holder: Name {
    state.copies.count_in(:under(holder)) == (old state).copies.count_in(:under(holder))
  }

  claim every holder: Name, id: PieceId {
    if succeeds and holder != name {
      state.copies.row((holder, id)) == (old state).copies.row((holder, id))
    }
  }

  claim if (old state).is_consistent() and succeeds { progress.makes_progress(old state, state) }

  if open_question(state, name, verdict.task.id) != (verdict.task, verdict.piece) {
    fail Rejection.stale
  }

  piece = verdict.task.piece
  var custodian = state.active_custodian(name), held = state.copy_of(name, piece)
  visit = custodian.visit_number()
  prove if (old state).is_consistent() { progress.allowance(held, visit) == 7 }
  held.record_answer(verdict.is_right, visit)
  state.copies.put((name, piece), held)
  prove if (old state).is_consistent() {
    progress.tasks_left(state.copies, name, visit)
      == progress.tasks_left((old state).copies, name, visit) - if verdict.is_right { 1 } else { 6 }
  }

  prove every holder: Name, during: Int {
    progress.copy_count(state.copies, holder) == progress.copy_count((old state).copies, holder)
      and (holder == name
        or progress.tasks_left(state.copies, holder, during)
          == progress.tasks_left((old state).copies, holder, during))
  }

  if not verdict.is_right {
    custodian.wrong_answers += 1
    doubt_neighbors(edit state, name, piece)
  }

  custodian.close_task()
  state.custodians.put(name, custodian)
}

// Decay tends to take a run of pieces, so the neighbors are questioned in full, in this visit. Each
// one that fails widens the search again.
fn doubt_neighbors(edit state: State, name: Name, failed: PieceId) {
  claim every holder: Name, id: PieceId {
    if succeeds and (old state).matters.row(failed.matter) is some(matter) {
      if holder == name and is_near(id, failed) and id.number < matter.terms.piece_count() {
        is_doubted((old state).copies.row((holder, id)), state.copies.row((holder, id)))
      } else {
        state.copies.row((holder, id)) == (old state).copies.row((holder, id))
      }
    }
  }

  claim progress.adds_at_most((old state).copies, state.copies, name, 5)
  claim every holder: Name {
    state.copies.count_in(:under(holder)) == (old state).copies.count_in(:under(holder))
  }

  claim succeeds == ((old state).matters.row(failed.matter) is not none)

  piece_count = state.matter(failed.matter).terms.piece_count()
  first = max(failed.number - doubt_radius, 0)
  end = min(failed.number + doubt_radius + 1, piece_count)
  for number in first..end {
    invariant every holder: Name, id: PieceId {
      if holder == name and id.matter == failed.matter and first <= id.number < number {
        is_doubted((old state).copies.row((holder, id)), state.copies.row((holder, id)))
      } else {
        state.copies.row((holder, id)) == (old state).copies.row((holder, id))
      }
    }

    invariant progress.adds_at_most((old state).copies, state.copies, name, number - first)

    invariant every holder: Name {
      state.copies.count_in(:under(holder)) == (old state).copies.count_in(:under(holder))
    }

    id = PieceId { matter: failed.matter, number }
    var held = state.copy_of(name, id)
    held.doubt()
    state.copies.put((name, id), held)
  }
}

spec fn is_near(id: PieceId, other: PieceId) -> Bool {
  id.matter == other.matter and -2 <= id.number - other.number <= 2
}

spec fn is_doubted(was: PieceCopy?, now: PieceCopy?) -> Bool {
  was is some(earlier)
    and now is some(later)
    and later.status == (if earlier.status is :sound { Status.suspect } else { earlier.status })
    and later.visit == earlier.visit
    and later.checked_at == earlier.checked_at
    and later.open_since == earlier.open_since
    and later.is_marked == earlier.is_marked
    and later.requested_in == earlier.requested_in
    and later.audit == earlier.audit
    and later.has_failed_audit == earlier.has_failed_audit
}

// Marks a piece whose master was found damaged, and requests this custodian's copy, which sets
// aside any task on it. Returns false if it makes no request, since another connection got there
// first.
pub fn request_piece(edit state: State, name: Name, piece: PieceId) -> Bool {
  claim if succeeds { state.is_marked(piece) }

  // A visit requests a piece just once.
  claim if succeeds {
    (old state).custodians.row(name) is some(custodian)
      and (old state).copies.row((name, piece)) is some(was)
      and result
        == ((old state).is_visiting(name) and was.requested_in != custodian.completed_visits + 1)
      and (if result {
        state.copies.row((name, piece))?.requested_in == custodian.completed_visits + 1
      })
  }

  // It sets aside a task on this piece, and no other.
  claim if succeeds and result {
    task = (old state).task_of(name)
    state.is_visiting(name)
      and state.task_of(name) == if task?.piece == piece { none } else { task }
  }

  // Nobody is blamed, and nothing passes. A copy stops counting just if its question was set aside.
  claim every holder: Name {
    state.custodians.row(holder)?.wrong_answers == (old state).custodians.row(holder)?.wrong_answers
  }

  claim every key: (Name, PieceId) {
    if succeeds and (old state).copies.row(key) is some(was) {
      is_set_aside = result and key == (name, piece) and was.open_since is not none
      state.copies.row(key) is some(now)
        and now.checked_at == was.checked_at
        and now.open_since == (if is_set_aside { none } else { was.open_since })
        and now.status
          == if is_set_aside and was.status is :sound { Status.suspect } else { was.status }
    }
  }

  claim if (old state).is_consistent() and succeeds { progress.makes_progress(old state, state) }

  damage.set_mark(edit state, piece, true)
  var custodian = state.custodian(name), held = state.copy_of(name, piece)
  visit = custodian.visit_number()
  if custodian.is_released or custodian.visit is none or held.requested_in == visit { return false }

  spec saved_tasks = progress.allowance(held, visit)

  // A task that's set aside has ended, so the bound has to go down.
  prove if (old state).is_consistent() and custodian.visit?.task?.piece == piece {
    saved_tasks >= 1
  }

  held.request(visit)
  state.copies.put((name, piece), held)
  prove progress.tasks_left(state.copies, name, visit)
    == progress.tasks_left((old state).copies, name, visit) - saved_tasks
  prove every holder: Name, during: Int {
    progress.copy_count(state.copies, holder) == progress.copy_count((old state).copies, holder)
      and (holder == name
        or progress.tasks_left(state.copies, holder, during)
          == progress.tasks_left((old state).copies, holder, during))
  }

  if custodian.visit?.task?.piece == piece {
    custodian.close_task()
    state.custodians.put(name, custodian)
  }

  true
}
