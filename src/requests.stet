// A visit's request for its custodian's copy of a piece whose master is damaged.
import ./copies { Status }
import ./damage
import ./matters { PieceId }
import ./names { Name }
import ./progress
import ./state { State }

// Marks a piece whose master was found damaged, and requests this custodian's copy, which sets
// aside any task on it. Returns false if it makes no request, since another connection got there
// first.
pub fn request_piece(edit state: State, name: Name, piece: PieceId) -> Bool {
  claim if succeeds { state.is_marked(piece) }

  // A visit requests a piece just once.
  claim if succeeds {
    (old state).custodians.row(name) is some(custodian)
      and (old state).copies.row((name, piece)) is some(was)
      and result
        == ((old state).is_visiting(name) and was.requested_in != custodian.completed_visits + 1)
      and (if result {
        state.copies.row((name, piece))?.requested_in == custodian.completed_visits + 1
      })
  }

  // It sets aside a task on this piece, and no other.
  claim if succeeds and result {
    task = (old state).task_of(name)
    state.is_visiting(name)
      and state.task_of(name) == if task?.piece == piece { none } else { task }
  }

  // Nobody is blamed, and nothing passes. A copy stops counting just if its question was set aside.
  claim every holder: Name {
    state.custodians.row(holder)?.wrong_answers == (old state).custodians.row(holder)?.wrong_answers
  }

  claim every key: (Name, PieceId) {
    if succeeds and (old state).copies.row(key) is some(was) {
      is_set_aside = result and key == (name, piece) and was.open_since is not none
      state.copies.row(key) is some(now)
        and now.checked_at == was.checked_at
        and now.open_since == (if is_set_aside { none } else { was.open_since })
        and now.status
          == if is_set_aside and was.status is :sound { Status.suspect } else { was.status }
    }
  }

  claim if (old state).is_consistent() and succeeds { progress.makes_progress(old state, state) }

  damage.set_mark(edit state, piece, true)
  var custodian = state.custodian(name), held = state.copy_of(name, piece)
  visit = custodian.visit_number()
  if custodian.is_released or custodian.visit is none or held.requested_in == visit { return false }

  // A task that's set aside has ended, so the bound has to go down.
  prove if (old state).is_consistent() and custodian.visit?.task?.piece == piece {
    progress.allowance(held, visit) >= 1
  }

  held.request(visit)
  state.replace_copy(name, piece, held)
  if custodian.visit?.task?.piece == piece {
    custodian.close_task()
    state.custodians.put(name, custodian)
  }

  true
}
