// The marks on pieces whose masters were found damaged, and haven't been seen whole since.
import ./matters { PieceId }
import ./names { Name }
import ./state { State }

pub data Mark {}

// Marks or unmarks a piece, and every holder's copy of it. Doing it again changes nothing.
pub fn set_mark(edit state: State, id: PieceId, is_marked: Bool) {
  if state.marks.has(id) == is_marked { return }
  holders = state.matter(id.matter).holders
  if is_marked { state.marks.insert(id, Mark {}) } else { state.marks.remove(id) }
  for holder in holders {
    var held = state.copy_of(holder, id)
    held.set_mark(is_marked)
    state.copies.put((holder, id), held)
  }
}

// Whether any of this custodian's matters has a mark.
pub spec fn affects(state: State, name: Name) -> Bool {
  any id: PieceId { state.is_marked(id) and state.is_holder(name, id.matter) }
}

// Returns the first marked piece of this custodian's matters, by matter name and then by number.
pub fn first_mark(state: State, name: Name) -> PieceId? {
  claim if result is some(id) { state.is_marked(id) and state.is_holder(name, id.matter) }
  claim every other: PieceId {
    if state.is_marked(other) and state.is_holder(name, other.matter) {
      result is some(id) and id <= other
    }
  }

  for id in state.marks.all().keys() {
    if state.matters.get(id.matter) is some(matter) and matter.holders.has(name) { return id }
  }

  none
}
