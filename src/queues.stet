// The front of a custodian's queues. The claims say what each index finds, in terms of the rows.
import ./copies { PieceCopy, Status }
import ./matters { PieceId }
import ./names { Name }
import ./state { Copies }

spec fn place(held: PieceCopy, id: PieceId) -> (Int, Moment, PieceId) {
  (held.visit, held.checked_at else Moment.epoch(), id)
}

// Of the custodian's copies with this status, returns the one that has waited longest.
pub fn first_with_status(copies: Copies, name: Name, status: Status) -> PieceId? {
  claim if result is some(id) { copies.row((name, id))?.status == status }
  claim every other: PieceId {
    if copies.row((name, other)) is some(rival) and rival.status == status {
      result is some(id)
        and copies.row((name, id)) is some(held)
        and place(held, id) <= place(rival, other)
    }
  }

  keys = copies.all_by(it => it.queue).under((name, Int(status))).limit(1).keys()
  (holder, id) = try keys.first()
  prove holder == name and copies.row((holder, id))?.status == status
  id
}

pub fn soonest_due(copies: Copies, name: Name) -> PieceId? {
  claim if result is some(id) { copies.row((name, id)) is not none }
  claim every other: PieceId {
    if copies.row((name, other)) is some(rival) {
      result is some(id)
        and copies.row((name, id)) is some(held)
        and (held.due_visit(), id) <= (rival.due_visit(), other)
    }
  }

  keys = copies.all_by(it => it.due).under(name).limit(1).keys()
  (holder, id) = try keys.first()
  prove holder == name
  id
}

pub proof fn other_custodians_are_ignored(one: Copies, other: Copies, name: Name) {
  require every id: PieceId { one.row((name, id)) == other.row((name, id)) }

  claim every status: Status {
    first_with_status(one, name, status) == first_with_status(other, name, status)
  }

  claim soonest_due(one, name) == soonest_due(other, name)
}
