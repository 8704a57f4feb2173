// Why a visit ends. `State.rules` proves `makes_progress` of every change. None of this runs.
import ./copies { PieceCopy }
import ./names { Name }
import ./replies
import ./state { Copies, State }

// A wrong answer casts doubt on a run of this many pieces, with the failed one in the middle. Each
// may then need one more question.
pub const doubt_span = 2 * replies.doubt_radius + 1

// What a wrong answer can lead to: those questions, and its own repair.
const tasks_after_failure = doubt_span + 1

// What a question can cost: itself, and all that follows if it fails.
pub const tasks_per_question = 1 + tasks_after_failure

// A bound on the tasks that a copy can still cause in this visit. It can fail only once, since it's
// then left alone until the next. One that has passed in this visit can still fail, but the
// question is paid for by the neighbor that puts it in doubt.
pub spec fn allowance(held: PieceCopy, visit: Int) -> Int {
  if held.requested_in == visit { return 0 }
  match held.status {
    :unsent | :decayed => 1
    :unproven => if held.visit < visit { tasks_per_question } else { 0 }
    :sound => if held.visit < visit { tasks_per_question } else { tasks_after_failure }
    :suspect => tasks_per_question
  }
}

// A bound on the tasks that are left in this visit of the custodian's.
pub spec fn tasks_left(copies: Copies, name: Name, visit: Int) -> Int {
  // README.md promises seven, so this doesn't follow `tasks_per_question` if that grows.
  claim 0 <= result <= 7 * copy_count(copies, name)

  copies.entries().sum(entry => if entry.0.0 == name { allowance(entry.1, visit) } else { 0 })
}

pub spec fn copy_count(copies: Copies, name: Name) -> Int {
  copies.entries().sum(entry => if entry.0.0 == name { 1 } else { 0 })
}

// During a visit, each task that ends lowers the bound, and only new pieces raise it, by one each.
pub spec fn makes_progress(before: State, after: State) -> Bool {
  every name: Name {
    if before.is_visiting(name)
        and after.is_visiting(name)
        and before.custodians.row(name) is some(custodian) {
      visit = custodian.completed_visits + 1
      added = copy_count(after.copies, name) - copy_count(before.copies, name)
      ended = if before.task_of(name) is some(task) and after.task_of(name) != task { 1 } else { 0 }
      after.custodians.row(name)?.completed_visits == custodian.completed_visits
        and tasks_left(after.copies, name, visit)
          <= tasks_left(before.copies, name, visit) + added - ended
    }
  }
}

// Whether an edit added no copy, and changed the bounds only as turning this custodian's copy from
// `was` into `now` would.
pub spec fn swaps_copy(
  before: Copies,
  after: Copies,
  name: Name,
  was: PieceCopy,
  now: PieceCopy,
) -> Bool {
  every holder: Name, visit: Int {
    change = if holder == name { allowance(now, visit) - allowance(was, visit) } else { 0 }
    copy_count(after, holder) == copy_count(before, holder)
      and tasks_left(after, holder, visit) == tasks_left(before, holder, visit) + change
  }
}

// Whether an edit added no copy, and raised no bound but this custodian's, by at most `tasks`.
pub spec fn adds_at_most(before: Copies, after: Copies, name: Name, tasks: Int) -> Bool {
  every holder: Name, visit: Int {
    copy_count(after, holder) == copy_count(before, holder)
      and tasks_left(after, holder, visit)
        <= tasks_left(before, holder, visit) + if holder == name { tasks } else { 0 }
  }
}

// Whether an edit added no copy, and changed no bound.
pub spec fn keeps_counts(before: Copies, after: Copies) -> Bool {
  every name: Name, visit: Int {
    after.count_in(:under(name)) == before.count_in(:under(name))
      and copy_count(after, name) == copy_count(before, name)
      and tasks_left(after, name, visit) == tasks_left(before, name, visit)
  }
}
