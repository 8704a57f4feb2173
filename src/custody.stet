// Which custodians keep which matters, how many verified copies that makes, and who may leave.
import ./copies { PieceCopy }
import ./custodians { Custodian }
import ./damage
import ./masters { Damaged }
import ./matters { Matter, PieceId }
import ./names { Name }
import ./progress
import ./rejection { Rejection }
import ./state { Copies, State }

pub type Shortfall =
  | short      // There are too few verified copies.
  | unaudited  // There are enough, but not without some that are waiting in an audit.

// A release was refused, because this piece would have too few copies.
pub data TooFewCopies { reason: Shortfall, piece: PieceId }

// Makes the custodian responsible for every piece of the matter. Doing it again changes nothing.
pub fn assign(edit state: State, matter_name: Name, name: Name) {
  claim if (old state).is_consistent() {
    succeeds
      == ((old state).matters.row(matter_name) is some(matter)
        and matter.uploaded >= matter.terms.piece_count()
        and not (old state).is_released(name))
  }

  claim every holder: Name, matter: Name {
    if succeeds {
      state.is_holder(holder, matter)
        == ((old state).is_holder(holder, matter) or (holder == name and matter == matter_name))
    }
  }

  var matter = state.matter(matter_name)
  if matter.uploaded < matter.terms.piece_count() { fail Rejection.incomplete }
  spec first = PieceId { matter: matter_name, number: 0 }
  prove if state.is_consistent() and state.is_holder(name, first.matter) {
    state.copies.row((name, first)) is not none and not state.is_released(name)
  }

  if matter.holders.has(name) { return }

  if not state.custodians.has(name) { state.custodians.insert(name, Custodian {}) }
  visit = state.active_custodian(name).visit_number()
  for number in 0..matter.terms.piece_count() {
    invariant every holder: Name, id: PieceId {
      if holder == name and id.matter == matter_name and id.number < number {
        (old state).copies.row((holder, id)) is none
          and state.copies.row((holder, id)) == PieceCopy(visit, (old state).is_marked(id))
      } else {
        state.copies.row((holder, id)) == (old state).copies.row((holder, id))
      }
    }

    invariant every holder: Name, during: Int {
      added = if holder == name { number } else { 0 }
      progress.copy_count(state.copies, holder)
          == progress.copy_count((old state).copies, holder) + added
        and progress.tasks_left(state.copies, holder, during)
          == progress.tasks_left((old state).copies, holder, during) + added
    }

    invariant every holder: Name {
      holder == name
        or state.copies.count_in(:under(holder)) == (old state).copies.count_in(:under(holder))
    }

    id = PieceId { matter: matter_name, number }
    state.copies.insert((name, id), PieceCopy(visit, state.marks.has(id)))
  }

  matter.holders.push(name)
  state.matters.put(matter_name, matter)
}

pub spec fn has_verified_copy(
  copies: Copies,
  holder: Name,
  matter: Matter,
  id: PieceId,
  now: Moment,
) -> Bool {
  copies.row((holder, id)) is some(held) and held.counts(matter.terms.recent_days, now)
}

pub spec fn verified_count(copies: Copies, matter: Matter, id: PieceId, now: Moment) -> Int {
  matter.holders.count(holder => has_verified_copy(copies, holder, matter, id, now))
}

// The copies that a release may rest on are those that are verified, and aren't waiting in an
// audit.
spec fn dependable_count(copies: Copies, matter: Matter, id: PieceId, now: Moment) -> Int {
  matter.holders.count(holder => {
    copies.row((holder, id)) is some(held)
      and held.counts(matter.terms.recent_days, now)
      and held.audit is not :waiting(_, _)
  })
}

// Whether every piece of the matter has enough dependable copies among its holders.
spec fn is_covered(copies: Copies, name: Name, matter: Matter, now: Moment) -> Bool {
  every number in 0..matter.terms.piece_count() {
    dependable_count(copies, matter, PieceId { matter: name, number }, now)
      >= matter.terms.required_copies
  }
}

// Why this piece of the matter has too few copies, if it has.
spec fn shortfall(copies: Copies, matter: Matter, id: PieceId, now: Moment) -> Shortfall? {
  if id.number >= matter.terms.piece_count() { return none }
  if verified_count(copies, matter, id, now) < matter.terms.required_copies { return :short }
  if dependable_count(copies, matter, id, now) < matter.terms.required_copies { return :unaudited }
  none
}

// Whether every matter that this custodian holds is covered without it.
pub spec fn can_spare(state: State, leaver: Name, now: Moment) -> Bool {
  every name: Name {
    if state.matters.row(name) is some(matter) and matter.holders.has(leaver) {
      is_covered(state.copies, name, matter.without(leaver), now)
    }
  }
}

// Whatever the counts and the terms say, a release leaves a sound copy of each piece that isn't
// waiting.
pub proof fn release_leaves_a_sound_copy(
  state: State,
  leaver: Name,
  id: PieceId,
  matter: Matter,
  now: Moment,
) {
  require can_spare(state, leaver, now)
  require state.matters.row(id.matter) == matter, matter.holders.has(leaver)
  require id.number < matter.terms.piece_count()

  claim any other in matter.holders {
    other != leaver
      and state.copies.row((other, id)) is some(held)
      and held.status is :sound
      and held.audit is :uncovered | :cleared
  }

  prove dependable_count(
    state.copies,
    matter.without(leaver),
    PieceId { matter: id.matter, number: id.number },
    now,
  ) >= 1
}

// Counts the matter's holders whose copy of this piece is verified.
pub fn verified_copies(state: State, matter: Matter, id: PieceId, now: Moment) -> Size {
  claim result == verified_count(state.copies, matter, id, now)

  matter.holders.count(
    holder => state.copy_of(holder, id).is_verified(matter.terms.recent_days, now)
  )
}

fn dependable_copies(state: State, matter: Matter, id: PieceId, now: Moment) -> Size {
  claim result == dependable_count(state.copies, matter, id, now)

  matter.holders.count(holder => {
    held = state.copy_of(holder, id)
    held.is_verified(matter.terms.recent_days, now) and not held.is_waiting()
  })
}

// Returns the matter's first piece that's short, or else its first that's unaudited.
pub fn matter_blocker(state: State, name: Name, matter: Matter, now: Moment) -> TooFewCopies? {
  claim (result is none) == is_covered(state.copies, name, matter, now)
  claim if result is some(blocker) {
    blocker.piece.matter == name
      and shortfall(state.copies, matter, blocker.piece, now) == blocker.reason
  }

  var unaudited: TooFewCopies? = none
  for number in 0..matter.terms.piece_count() {
    piece = PieceId { matter: name, number }
    if dependable_copies(state, matter, piece, now) >= matter.terms.required_copies { continue }
    if verified_copies(state, matter, piece, now) < matter.terms.required_copies {
      return TooFewCopies { reason: :short, piece }
    }

    if unaudited is none { unaudited = TooFewCopies { reason: :unaudited, piece } }
  }

  unaudited
}

// Returns the first piece that would be short without this custodian, or else the first that would
// be unaudited.
pub fn release_blocker(state: State, name: Name, now: Moment) -> TooFewCopies? {
  claim (result is none) == can_spare(state, name, now)
  claim if result is some(blocker) {
    state.matters.row(blocker.piece.matter) is some(matter)
      and matter.holders.has(name)
      and shortfall(state.copies, matter.without(name), blocker.piece, now) == blocker.reason
  }

  var unaudited: TooFewCopies? = none
  its_matters = state.matters_held_by(name)
  for done, (matter_name, matter) in its_matters {
    invariant (unaudited is none) == every at in 0..done {
      is_covered(state.copies, its_matters[at].0, its_matters[at].1.without(name), now)
    }

    blocker = matter_blocker(state, matter_name, matter.without(name), now) else continue
    if blocker.reason is :short { return blocker }
    if unaudited is none { unaudited = blocker }
  }

  unaudited
}

// A release is final, and doing it again changes nothing. The rows about the custodian's copies
// stay as a record, but only a matter's holders are ever counted.
pub fn release(edit state: State, name: Name, now: Moment) {
  claim succeeds
    == ((old state).custodians.has(name)
      and not damage.affects(old state, name)
      and can_spare(old state, name, now))
  claim if (old state).custodians.has(name) and damage.first_mark(old state, name) is some(piece) {
    fails Damaged(refusal) and refusal.piece == piece
  }

  claim if succeeds { state.is_released(name) }
  claim every holder: Name, matter: Name {
    if succeeds {
      state.is_holder(holder, matter) == ((old state).is_holder(holder, matter) and holder != name)
    }
  }

  custodian = state.custodian(name)
  if damage.first_mark(state, name) is some(piece) { fail Damaged { piece } }
  if release_blocker(state, name, now) is some(blocker) { fail blocker }

  its_matters = state.matters_held_by(name)
  for done, (matter_name, matter) in its_matters {
    invariant every other: Name {
      state.matters.row(other) == (old state).matters.row(other)
        or ((old state).matters.row(other) is some(was)
          and was.holders.has(name)
          and state.matters.row(other) == was.without(name))
    }

    invariant every at in 0..done {
      state.matters.row(its_matters[at].0) is some(left) and not left.holders.has(name)
    }

    state.matters.put(matter_name, matter.without(name))
  }

  state.custodians.put(name, Custodian { ..custodian, visit: none, is_released: true })
}
