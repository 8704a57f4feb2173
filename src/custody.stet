// Which custodians keep which matters, and how many verified copies that makes.
import ./copies { PieceCopy }
import ./custodians { Custodian }
import ./matters { Matter, PieceId }
import ./names { Name }
import ./rejection { Rejection }
import ./state { State }

// Makes the custodian responsible for every piece of the matter. Doing it again changes nothing.
pub fn assign(edit state: State, matter_name: Name, name: Name) {
  var matter = state.matter(matter_name)
  if matter.uploaded < matter.terms.piece_count() { fail Rejection.incomplete }
  if matter.holders.has(name) { return }

  if not state.custodians.has(name) { state.custodians.insert(name, Custodian {}) }
  visit = state.custodian(name).visit_number()
  for number in 0..matter.terms.piece_count() {
    state.copies.insert((name, PieceId { matter: matter_name, number }), PieceCopy(visit))
  }

  matter.holders.push(name)
  state.matters.put(matter_name, matter)
}

// Counts the matter's holders whose copy of this piece is verified.
pub fn verified_copies(state: State, matter: Matter, id: PieceId, now: Moment) -> Size {
  matter.holders.count(
    holder => state.copy_of(holder, id).is_verified(matter.terms.recent_days, now)
  )
}
