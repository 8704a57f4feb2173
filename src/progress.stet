// Why a visit ends. `State.rules` proves `makes_progress` of every change. None of this runs.
import ./copies { PieceCopy }
import ./names { Name }
import ./state { Copies, State }

// A bound on the tasks that a copy can still cause in this visit. It can fail only once, since it's
// then left alone until the next, and that costs its repair and a question on each neighbor.
pub spec fn allowance(held: PieceCopy, visit: Int) -> Int {
  if held.requested_in == visit { return 0 }
  match held.status {
    :unsent | :decayed => 1
    :unproven => if held.visit < visit { 7 } else { 0 }
    :sound => if held.visit < visit { 7 } else { 6 }
    :suspect => 7
  }
}

// A bound on the tasks that are left in this visit of the custodian's.
pub spec fn tasks_left(copies: Copies, name: Name, visit: Int) -> Int {
  claim 0 <= result <= 7 * copy_count(copies, name)

  copies.entries().sum(entry => if entry.0.0 == name { allowance(entry.1, visit) } else { 0 })
}

pub spec fn copy_count(copies: Copies, name: Name) -> Int {
  copies.entries().sum(entry => if entry.0.0 == name { 1 } else { 0 })
}

// During a visit, each task that ends lowers the bound, and only new pieces raise it, by one each.
pub spec fn makes_progress(before: State, after: State) -> Bool {
  every name: Name {
    if before.is_visiting(name)
        and after.is_visiting(name)
        and before.custodians.row(name) is some(custodian) {
      visit = custodian.completed_visits + 1
      added = copy_count(after.copies, name) - copy_count(before.copies, name)
      ended = if before.task_of(name) is some(task) and after.task_of(name) != task { 1 } else { 0 }
      after.custodians.row(name)?.completed_visits == custodian.completed_visits
        and tasks_left(after.copies, name, visit)
          <= tasks_left(before.copies, name, visit) + added - ended
    }
  }
}

// Whether an edit added no copy, and raised no bound but this custodian's, by at most `tasks`.
pub spec fn adds_at_most(before: Copies, after: Copies, name: Name, tasks: Int) -> Bool {
  every holder: Name, visit: Int {
    copy_count(after, holder) == copy_count(before, holder)
      and tasks_left(after, holder, visit)
        <= tasks_left(before, holder, visit) + if holder == name { tasks } else { 0 }
  }
}

// Whether an edit added no copy, and changed no bound.
pub spec fn keeps_counts(before: Copies, after: Copies) -> Bool {
  every name: Name, visit: Int {
    after.count_in(:under(name)) == before.count_in(:under(name))
      and copy_count(after, name) == copy_count(before, name)
      and tasks_left(after, name, visit) == tasks_left(before, name, visit)
  }
}
