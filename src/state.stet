// The stored data, and the rules that every change to it has to follow.
part consistency

import server/saved_state
import server/store
import ./audits { Audit }
import ./copies { PieceCopy }
import ./custodians { Custodian, Job, Task }
import ./custody
import ./damage { Mark }
import ./matters { Matter, Piece, PieceId }
import ./names { Name }
import ./progress
import ./rejection { Rejection }

// The store would break ties by the piece anyway, but a proof only knows that if it's in the key.
pub data CopyIndexes {
  // by status, then by how long it has gone unchecked
  queue: store.Index<(Name, Int, Int, Moment, PieceId)>,
  due: store.Index<(Name, Int, PieceId)>,        // by the visit that has to deal with it
  waiting: store.Index<(Name, Int, PieceId)>,    // by the visit that sets its audit's question
  held_back: store.Index<(Name, Int, PieceId)>,  // the rest, by the visit that last requested it
}

pub CopyIndexes is store.Indexes<(Name, PieceId), PieceCopy> {
  fn add_keys(edit self, key: (Name, PieceId), held: PieceCopy) {
    if held.is_held_back() {
      @held_back.add((key.0, held.requested_in else 0, key.1))
    } else {
      @queue.add((key.0, Int(held.status), held.visit, held.checked_at else Moment.epoch(), key.1))
      @due.add((key.0, held.due_visit(), key.1))
      if held.audit_visit() is some(visit) { @waiting.add((key.0, visit, key.1)) }
    }
  }
}

pub type Copies = store.Table<(Name, PieceId), PieceCopy, store.InMemory, CopyIndexes>

pub type State {
  pub matters: store.Table<Name, Matter> = store.Table(),
  pub pieces: store.Table<PieceId, Piece> = store.Table(),
  pub custodians: store.Table<Name, Custodian> = store.Table(),
  pub copies: Copies = store.Table(),
  pub marks: store.Table<PieceId, Mark> = store.Table(),
  pub audits: store.Table<Name, Audit> = store.Table(),
}

pub State is store.Tables

pub const database = saved_state.Database<State>.new()

pub State is saved_state.Stored {
  // This runs after every change, and nothing is saved if a rule is broken.
  fn rules(before: State, after: State, edit tx: saved_state.Tx) {
    terms_are_fixed = after.matters.all_changes(before.matters, (_, was, now) => {
      was is none or was?.terms == now?.terms
    })

    kept_terms_are_fixed =
      tx.keeps_rule("a matter is never removed, and its terms never change", terms_are_fixed)
    proved require kept_terms_are_fixed

    pieces_are_fixed = after.pieces.all_old_rows(before.pieces, _ => false)
    kept_pieces_are_fixed = tx.keeps_rule("a piece is never changed or removed", pieces_are_fixed)
    proved require kept_pieces_are_fixed

    passes_are_earned =
      after.copies.all_changes(before.copies, (_, was, now) => is_earned(was, now))
    kept_passes_are_earned =
      tx.keeps_rule("a copy becomes sound only by answering its open question", passes_are_earned)
    proved require kept_passes_are_earned

    enough_remain = after.matters.all_changes(before.matters, (name, was, now) => {
      if was is some(earlier)
          and now is some(later)
          and earlier.holders.any(holder => not later.holders.has(holder)) {
        custody.matter_blocker(after, name, later, tx.now) is none
      } else {
        true
      }
    })

    kept_enough_remain = tx.keeps_rule(
      "a matter loses a holder only if enough dependable copies remain",
      enough_remain,
    )
    proved require kept_enough_remain

    visits_are_true = after.copies.all_changes(before.copies, (key, was, now) => {
      is_rightly_dated(was, now, after.custodians.get(key.0), after.marks.has(key.1))
    })

    kept_visits_are_true =
      tx.keeps_rule("a copy is dated by the visit that last questioned it", visits_are_true)
    proved require kept_visits_are_true

    tasks_stand = after.custodians.all_changes(before.custodians, (name, was, now) => {
      task = was?.visit?.task else return true
      now?.visit?.task == task
        or now?.is_released == true
        or is_done(task.job, after.copies.get((name, task.piece)))
        or (after.marks.has(task.piece) and is_set_aside(after.copies.get((name, task.piece))))
    })

    kept_tasks_stand =
      tx.keeps_rule("a task stands until it's done, or its master is damaged", tasks_stand)
    proved require kept_tasks_stand

    releases_are_final = after.custodians.all_changes(before.custodians, (_, was, now) => {
      was?.is_released != true or now?.is_released == true
    })

    kept_releases_are_final = tx.keeps_rule("a release is final", releases_are_final)
    proved require kept_releases_are_final

    if not tx.skips_proof {
      proved require keeps_tallies(before, after)
      proved require keeps_holders_of_damage(before, after)
      proved require if before.is_on_schedule() { after.is_on_schedule() }
      proved require if before.is_consistent() { after.has_uploaded_pieces() }
      proved require if before.is_consistent() { after.copies_are_assigned() }
      proved require if before.is_consistent() { after.holders_have_copies() }
      proved require if before.is_consistent() { after.tasks_fit_copies() }
      proved require if before.is_consistent() { after.copies_fit_visits() }
      proved require if before.is_consistent() { after.questions_have_tasks() }
      proved require if before.is_consistent() { after.copies_show_marks() }
      proved require if before.is_consistent() { after.passes_fit_visits() }
      proved require if before.is_consistent() { after.waits_fit_visits() }
      proved require if before.is_consistent() { clears_only_by_passing(before, after) }
      proved require if before.is_consistent() { only_new_questions_clear(before, after) }
      proved require if before.is_consistent() { keeps_open_questions(before, after) }
      proved require if before.is_consistent() { fetches_wait_for_answers(before, after) }
      proved require if before.is_consistent() { leaves_requested_copies(before, after) }
      proved require if before.is_consistent() { progress.makes_progress(before, after) }
    }
  }
}

// A copy may become sound, or get a later pass, only by closing a question that was open on it.
fn is_earned(was: PieceCopy?, now: PieceCopy?) -> Bool {
  later = now else return true
  if later.status is not :sound { return true }
  earlier = was else return false

  is_same_pass = earlier.status is :sound and later.checked_at == earlier.checked_at
  is_new_pass = earlier.open_since is not none
    and later.checked_at == earlier.open_since
    and later.open_since is none
  is_same_pass or is_new_pass
}

// A copy is never removed. It takes the current visit's number only when it's assigned or
// delivered, when it closes a question, or by a fetch that makes its next question due no later. A
// request is dated by the current visit, and stands until a delivery or an answer.
fn is_rightly_dated(was: PieceCopy?, now: PieceCopy?, holder: Custodian?, is_marked: Bool) -> Bool {
  later = now else return false
  is_current = holder is some(custodian) and later.visit - 1 == custodian.completed_visits
  earlier = was else return is_current and later.requested_in is none

  if later.requested_in is some(visit) and earlier.requested_in != visit {
    return is_marked and later.visit == earlier.visit and holder?.completed_visits == visit - 1
  }

  has_answered = earlier.open_since is not none and later.open_since is none
  has_received = earlier.is_owed() and later.status is :unproven
  has_fetched = earlier.status is :sound
    and earlier.requested_in is none
    and later.status is :unproven
    and later.due_visit() <= earlier.due_visit()
  (later.visit == earlier.visit and later.requested_in == earlier.requested_in)
    or ((has_answered or has_received or has_fetched) and is_current)
}

// Whether the copy shows that its piece was received, or that its question was answered.
fn is_done(job: Job, row: PieceCopy?) -> Bool {
  held = row else return false
  match job {
    :send => held.status is :unproven
    :ask(_) => held.open_since is none and held.status is :sound | :decayed
  }
}

// Whether the copy was requested, and has no open question.
fn is_set_aside(row: PieceCopy?) -> Bool {
  row is some(held) and held.requested_in is not none and held.open_since is none
}

// No custodian stops holding a matter that has a mark, even in the change that takes the mark away.
spec fn keeps_holders_of_damage(before: State, after: State) -> Bool {
  every name: Name, id: PieceId {
    if before.is_holder(name, id.matter) and (before.is_marked(id) or after.is_marked(id)) {
      after.is_holder(name, id.matter) and after.is_released(name) == before.is_released(name)
    }
  }
}

// Nothing wipes a custodian's wrong answers or fetches off its record, or winds its visits back.
spec fn keeps_tallies(before: State, after: State) -> Bool {
  every name: Name {
    if before.custodians.row(name) is some(was) {
      after.custodians.row(name) is some(now)
        and now.wrong_answers >= was.wrong_answers
        and now.fetches >= was.fetches
        and now.completed_visits >= was.completed_visits
    }
  }
}

// An open question keeps the time that it was set, and so its hour, until it's answered or
// set aside.
spec fn keeps_open_questions(before: State, after: State) -> Bool {
  every key: (Name, PieceId) {
    if before.copies.row(key)?.open_since is some(asked) {
      after.copies.row(key) is some(held)
        and (held.open_since == asked
          or (held.open_since is none and held.checked_at == asked)
          or (after.is_marked(key.1) and is_set_aside(held) and held.status is not :sound))
    }
  }
}

// Any piece might hold an answer, so no fetch is counted, and hence none goes out, while a question
// is open on any of that custodian's copies.
spec fn fetches_wait_for_answers(before: State, after: State) -> Bool {
  every name: Name, id: PieceId {
    if before.copies.row((name, id))?.open_since is not none {
      after.custodians.row(name)?.fetches == before.custodians.row(name)?.fetches
    }
  }
}

// A request stands for the rest of its visit, which therefore can't make it again.
spec fn leaves_requested_copies(before: State, after: State) -> Bool {
  every name: Name, id: PieceId {
    if before.copies.row((name, id))?.requested_in is some(visit)
        and before.custodians.row(name)?.completed_visits == visit - 1 {
      after.copies.row((name, id))?.requested_in == visit
    }
  }
}

// A copy waits until it's cleared. That takes a pass on its custodian's open question, which has to
// be on the whole piece, and one that can clear it.
spec fn clears_only_by_passing(before: State, after: State) -> Bool {
  every name: Name, id: PieceId {
    was = before.copies.row((name, id))
    if after.copies.row((name, id)) is some(now) {
      match now.audit {
        :uncovered => was is none or was?.audit == :uncovered
        :waiting(_, _) => true
        :cleared => was?.audit == :cleared
          or (was?.audit is some(:waiting(_, true))
            and now.status is :sound
            and now.open_since is none
            and now.checked_at == was?.open_since
            and before.task_of(name) is some(task)
            and task.piece == id
            and task.job is :ask(question)
            and question.offset == 0
            and before.pieces.row(id)?.size == question.length)
      }
    }
  }
}

// An order leaves no question that can clear a copy. There's one only once it's set on a copy
// that's already waiting.
spec fn only_new_questions_clear(before: State, after: State) -> Bool {
  every name: Name, id: PieceId {
    if after.copies.row((name, id))?.audit is some(:waiting(_, true))
        and not after.is_released(name) {
      before.copies.row((name, id))?.audit is some(:waiting(_, could_clear))
        and before.task_of(name) == if could_clear { after.task_of(name) } else { none }
    }
  }
}

// No copy has gone ten of its custodian's completed visits without a question.
spec fn State.is_on_schedule(self) -> Bool {
  every name: Name, id: PieceId {
    if @copies.row((name, id)) is some(held) {
      @custodians.row(name) is some(custodian) and held.is_on_schedule(custodian.completed_visits)
    }
  }
}

pub proof fn new_state_is_on_schedule() { claim State {}.is_on_schedule() }

// Whether the matter is assigned to this custodian.
pub spec fn State.is_holder(self, name: Name, matter_name: Name) -> Bool {
  @matters.row(matter_name) is some(matter) and matter.holders.has(name)
}

// Whether the piece's master is known to be damaged.
pub spec fn State.is_marked(self, id: PieceId) -> Bool { @marks.row(id) is not none }

pub spec fn State.is_released(self, name: Name) -> Bool {
  @custodians.row(name)?.is_released == true
}

pub spec fn State.is_visiting(self, name: Name) -> Bool {
  not @is_released(name) and @custodians.row(name)?.visit is not none
}

pub spec fn State.task_of(self, name: Name) -> Task? {
  if @is_released(name) { none } else { @custodians.row(name)?.visit?.task }
}

pub fn State.matter(self, name: Name) -> Matter { @matters.get(name) else fail Rejection.missing }

pub fn State.custodian(self, name: Name) -> Custodian {
  @custodians.get(name) else fail Rejection.missing
}

pub fn State.active_custodian(self, name: Name) -> Custodian {
  custodian = @custodian(name)
  if custodian.is_released { fail Rejection.released }
  custodian
}

pub fn State.matters_held_by(self, name: Name) -> List<(Name, Matter)> {
  claim result == @matters.entries().filter(entry => entry.1.holders.has(name))
  claim every entry in result {
    @matters.row(entry.0) == entry.1 and entry.1.holders.has(name)
  }

  claim every key: Name {
    if @matters.row(key) is some(matter) and matter.holders.has(name) { result.has((key, matter)) }
  }

  @matters.all().to_list().filter(((_, matter)) => matter.holders.has(name))
}

pub fn State.piece(self, id: PieceId) -> Piece {
  @pieces.get(id) else panic("only a matter that has all of its pieces is assigned")
}

pub fn State.copy_of(self, holder: Name, id: PieceId) -> PieceCopy {
  @copies.get((holder, id)) else panic("a holder has a copy of each piece of its matters")
}

pub fn State.replace_copy(edit self, holder: Name, id: PieceId, held: PieceCopy) {
  claim if (old self).copies.row((holder, id)) is some(was) {
    progress.swaps_copy((old self).copies, @copies, holder, was, held)
  }

  @copies.put((holder, id), held)
}
