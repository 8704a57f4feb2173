// Which custodians keep which matters, how many verified copies that makes, and who may leave.
import ./copies { PieceCopy }
import ./custodians { Custodian }
import ./damage
import ./masters { Damaged }
import ./matters { Matter, PieceId }
import ./names { Name }
import ./progress
import ./rejection { Rejection }
import ./state { Copies, State }

// A release was refused, because this piece would have too few verified copies.
pub data TooFewCopies { piece: PieceId }

// Makes the custodian responsible for every piece of the matter. Doing it again changes nothing.
pub fn assign(edit state: State, matter_name: Name, name: Name) {
  claim if (old state).is_consistent() {
    succeeds
      == ((old state).matters.row(matter_name) is some(matter)
        and matter.uploaded >= matter.terms.piece_count()
        and not (old state).is_released(name))
  }

  claim every holder: Name, matter: Name {
    if succeeds {
      state.is_holder(holder, matter)
        == ((old state).is_holder(holder, matter) or (holder == name and matter == matter_name))
    }
  }

  var matter = state.matter(matter_name)
  if matter.uploaded < matter.terms.piece_count() { fail Rejection.incomplete }
  spec first = PieceId { matter: matter_name, number: 0 }
  prove if state.is_consistent() and state.is_holder(name, first.matter) {
    state.copies.row((name, first)) is not none and not state.is_released(name)
  }

  if matter.holders.has(name) { return }

  if not state.custodians.has(name) { state.custodians.insert(name, Custodian {}) }
  visit = state.active_custodian(name).visit_number()
  for number in 0..matter.terms.piece_count() {
    invariant every holder: Name, id: PieceId {
      if holder == name and id.matter == matter_name and id.number < number {
        (old state).copies.row((holder, id)) is none
          and state.copies.row((holder, id)) == PieceCopy(visit, (old state).is_marked(id))
      } else {
        state.copies.row((holder, id)) == (old state).copies.row((holder, id))
      }
    }

    invariant every holder: Name, during: Int {
      added = if holder == name { number } else { 0 }
      progress.copy_count(state.copies, holder)
          == progress.copy_count((old state).copies, holder) + added
        and progress.tasks_left(state.copies, holder, during)
          == progress.tasks_left((old state).copies, holder, during) + added
    }

    invariant every holder: Name {
      holder == name
        or state.copies.count_in(:under(holder)) == (old state).copies.count_in(:under(holder))
    }

    id = PieceId { matter: matter_name, number }
    state.copies.insert((name, id), PieceCopy(visit, state.marks.has(id)))
  }

  matter.holders.push(name)
  state.matters.put(matter_name, matter)
}

pub spec fn has_verified_copy(
  copies: Copies,
  holder: Name,
  matter: Matter,
  id: PieceId,
  now: Moment,
) -> Bool {
  copies.row((holder, id)) is some(held) and held.counts(matter.terms.recent_days, now)
}

pub spec fn verified_count(copies: Copies, matter: Matter, id: PieceId, now: Moment) -> Int {
  matter.holders.count(holder => has_verified_copy(copies, holder, matter, id, now))
}

// Whether every piece of the matter has enough verified copies among its holders.
spec fn is_covered(copies: Copies, name: Name, matter: Matter, now: Moment) -> Bool {
  every number in 0..matter.terms.piece_count() {
    verified_count(copies, matter, PieceId { matter: name, number }, now)
      >= matter.terms.required_copies
  }
}

// Whether this is one of the matter's pieces, and has too few.
spec fn is_short(copies: Copies, matter: Matter, id: PieceId, now: Moment) -> Bool {
  id.number < matter.terms.piece_count()
    and verified_count(copies, matter, id, now) < matter.terms.required_copies
}

// Whether every matter that this custodian holds is covered without it.
pub spec fn can_spare(state: State, leaver: Name, now: Moment) -> Bool {
  every name: Name {
    if state.matters.row(name) is some(matter) and matter.holders.has(leaver) {
      is_covered(state.copies, name, matter.without(leaver), now)
    }
  }
}

// Whatever the counts and the terms say, a release never lets the last sound copy of a piece go.
pub proof fn release_leaves_a_sound_copy(
  state: State,
  leaver: Name,
  id: PieceId,
  matter: Matter,
  now: Moment,
) {
  require can_spare(state, leaver, now)
  require state.matters.row(id.matter) == matter, matter.holders.has(leaver)
  require id.number < matter.terms.piece_count()

  claim any other in matter.holders {
    other != leaver and state.copies.row((other, id))?.status == :sound
  }

  prove verified_count(
    state.copies,
    matter.without(leaver),
    PieceId { matter: id.matter, number: id.number },
    now,
  ) >= 1
}

// Counts the matter's holders whose copy of this piece is verified.
pub fn verified_copies(state: State, matter: Matter, id: PieceId, now: Moment) -> Size {
  claim result == verified_count(state.copies, matter, id, now)

  matter.holders.count(
    holder => state.copy_of(holder, id).is_verified(matter.terms.recent_days, now)
  )
}

// Returns the first piece of the matter that has too few verified copies.
pub fn first_short_piece(state: State, name: Name, matter: Matter, now: Moment) -> PieceId? {
  claim (result is none) == is_covered(state.copies, name, matter, now)
  claim if result is some(id) {
    id.matter == name and is_short(state.copies, matter, id, now)
  }

  for number in 0..matter.terms.piece_count() {
    id = PieceId { matter: name, number }
    if verified_copies(state, matter, id, now) < matter.terms.required_copies { return id }
  }

  none
}

// Returns a piece that would have too few verified copies without this custodian.
pub fn release_blocker(state: State, name: Name, now: Moment) -> PieceId? {
  claim (result is none) == can_spare(state, name, now)
  claim if result is some(id) {
    state.matters.row(id.matter) is some(matter)
      and matter.holders.has(name)
      and is_short(state.copies, matter.without(name), id, now)
  }

  for (matter_name, matter) in state.matters_held_by(name) {
    if first_short_piece(state, matter_name, matter.without(name), now) is some(id) { return id }
  }

  none
}

// A release is final, and doing it again changes nothing. The rows about the custodian's copies
// stay as a record, but only a matter's holders are ever counted.
pub fn release(edit state: State, name: Name, now: Moment) {
  claim succeeds
    == ((old state).custodians.has(name)
      and not damage.affects(old state, name)
      and can_spare(old state, name, now))
  claim if (old state).custodians.has(name) and damage.first_mark(old state, name) is some(piece) {
    fails Damaged(refusal) and refusal.piece == piece
  }

  claim if succeeds { state.is_released(name) }
  claim every holder: Name, matter: Name {
    if succeeds {
      state.is_holder(holder, matter) == ((old state).is_holder(holder, matter) and holder != name)
    }
  }

  custodian = state.custodian(name)
  if damage.first_mark(state, name) is some(piece) { fail Damaged { piece } }
  if release_blocker(state, name, now) is some(piece) { fail TooFewCopies { piece } }

  its_matters = state.matters_held_by(name)
  for done, (matter_name, matter) in its_matters {
    invariant every other: Name {
      state.matters.row(other) == (old state).matters.row(other)
        or ((old state).matters.row(other) is some(was)
          and was.holders.has(name)
          and state.matters.row(other) == was.without(name))
    }

    invariant every at in 0..done {
      state.matters.row(its_matters[at].0) is some(left) and not left.holders.has(name)
    }

    state.matters.put(matter_name, matter.without(name))
  }

  state.custodians.put(name, Custodian { ..custodian, visit: none, is_released: true })
}
