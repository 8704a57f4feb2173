// The marks on pieces whose masters were found damaged, and haven't been seen whole since.
import ./matters { PieceId }
import ./names { Name }
import ./state { State }

pub data Mark {}

pub fn mark(edit state: State, id: PieceId) {
  if not state.marks.has(id) { state.marks.insert(id, Mark {}) }
}

pub fn unmark(edit state: State, id: PieceId) {
  if state.marks.has(id) { state.marks.remove(id) }
}

// Whether any of this custodian's matters has a mark.
pub spec fn affects(state: State, name: Name) -> Bool {
  any id: PieceId { state.is_marked(id) and state.is_holder(name, id.matter) }
}

// Returns the first marked piece of this custodian's matters, by matter name and then by number.
pub fn first_mark(state: State, name: Name) -> PieceId? {
  claim if result is some(id) { state.is_marked(id) and state.is_holder(name, id.matter) }
  claim every other: PieceId {
    if state.is_marked(other) and state.is_holder(name, other.matter) {
      result is some(id) and id <= other
    }
  }

  for id in state.marks.all().keys() {
    if state.matters.get(id.matter) is some(matter) and matter.holders.has(name) { return id }
  }

  none
}
