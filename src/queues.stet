// The front of a custodian's queues. The claims say what each index finds, in terms of the rows.
// A copy that's held back is in a queue of its own, and in none of the others.
import ./copies { PieceCopy, Status }
import ./matters { PieceId }
import ./names { Name }
import ./state { Copies }

// The custodian's copy of this piece, unless it's held back.
pub spec fn queued(copies: Copies, name: Name, id: PieceId) -> PieceCopy? {
  if copies.row((name, id)) is some(held) and not held.is_held_back() { held } else { none }
}

spec fn place(held: PieceCopy, id: PieceId) -> (Int, Moment, PieceId) {
  (held.visit, held.checked_at else Moment.epoch(), id)
}

// Of the custodian's copies with this status, returns the one that has gone unchecked the longest.
pub fn first_with_status(copies: Copies, name: Name, status: Status) -> PieceId? {
  claim if result is some(id) { queued(copies, name, id)?.status == status }
  claim every other: PieceId {
    if queued(copies, name, other) is some(rival) and rival.status == status {
      result is some(id)
        and copies.row((name, id)) is some(held)
        and place(held, id) <= place(rival, other)
    }
  }

  keys = copies.all_by(it => it.queue).under((name, Int(status))).limit(1).keys()
  (holder, id) = try keys.first()
  prove holder == name and queued(copies, holder, id)?.status == status
  id
}

pub fn soonest_due(copies: Copies, name: Name) -> PieceId? {
  claim if result is some(id) { queued(copies, name, id) is not none }
  claim every other: PieceId {
    if queued(copies, name, other) is some(rival) {
      result is some(id)
        and copies.row((name, id)) is some(held)
        and (held.due_visit(), id) <= (rival.due_visit(), other)
    }
  }

  keys = copies.all_by(it => it.due).under(name).limit(1).keys()
  (holder, id) = try keys.first()
  prove holder == name
  id
}

// Of the custodian's copies that need an audit's question, returns the one that can have it
// soonest.
pub fn first_waiting(copies: Copies, name: Name) -> PieceId? {
  claim if result is some(id) {
    queued(copies, name, id) is some(held) and held.audit_visit() is not none
  }

  claim every other: PieceId {
    if queued(copies, name, other) is some(rival) and rival.audit_visit() is some(rival_visit) {
      result is some(id)
        and copies.row((name, id)) is some(held)
        and held.audit_visit() is some(visit)
        and (visit, id) <= (rival_visit, other)
    }
  }

  keys = copies.all_by(it => it.waiting).under(name).limit(1).keys()
  (holder, id) = try keys.first()
  prove holder == name
  id
}

// Of the custodian's copies that are held back, returns the one that was requested longest ago.
pub fn first_held_back(copies: Copies, name: Name) -> PieceId? {
  claim if result is some(id) { copies.row((name, id)) is some(held) and held.is_held_back() }
  claim every other: PieceId {
    if copies.row((name, other)) is some(rival) and rival.is_held_back() {
      result is some(id)
        and copies.row((name, id)) is some(held)
        and (held.requested_in else 0, id) <= (rival.requested_in else 0, other)
    }
  }

  keys = copies.all_by(it => it.held_back).under(name).limit(1).keys()
  (holder, id) = try keys.first()
  prove holder == name
  id
}

pub proof fn other_custodians_are_ignored(one: Copies, other: Copies, name: Name) {
  require every id: PieceId { one.row((name, id)) == other.row((name, id)) }

  claim every status: Status {
    first_with_status(one, name, status) == first_with_status(other, name, status)
  }

  claim soonest_due(one, name) == soonest_due(other, name)
  claim first_waiting(one, name) == first_waiting(other, name)
  claim first_held_back(one, name) == first_held_back(other, name)
}
