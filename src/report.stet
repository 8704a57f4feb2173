// The report, which has a line for each matter and then one for each custodian.
import ./custodians { Custodian }
import ./custody
import ./matters { Matter, PieceId }
import ./names { Name }
import ./state { State }

pub fn lines(state: State, now: Moment) -> List<Text> {
  state.matters.all().map(row => matter_line(state, row.key(), row.value(), now))
    + state.custodians.all().map(row => custodian_line(state, row.key(), row.value(), now))
}

// A matter has as many verified copies as its weakest piece has.
fn matter_line(state: State, name: Name, matter: Matter, now: Moment) -> Text {
  counts = List.filled_by(matter.terms.piece_count(), number => {
    custody.verified_copies(state, matter, PieceId { matter: name, number }, now)
  })

  verified = counts.min() else panic("a matter has at least one piece")
  required = matter.terms.required_copies
  short = counts.count(count => count < required)
  "MATTER {name} verified={verified} required={required} short={short} pieces={counts.size}"
    + " uploaded={matter.uploaded} custodians={matter.holders.join(",")}"
}

fn custodian_line(state: State, name: Name, custodian: Custodian, now: Moment) -> Text {
  var pieces = 0, verified = 0
  for (matter_name, matter) in state.matters_held_by(name) {
    pieces += matter.terms.piece_count()
    for number in 0..matter.terms.piece_count() {
      held = state.copy_of(name, PieceId { matter: matter_name, number })
      if held.is_verified(matter.terms.recent_days, now) { verified += 1 }
    }
  }

  "CUSTODIAN {name} verified={verified} pieces={pieces} visits={custodian.completed_visits}"
    + " wrong={custodian.wrong_answers} release={release_verdict(state, name, custodian, now)}"
}

fn release_verdict(state: State, name: Name, custodian: Custodian, now: Moment) -> Text {
  if custodian.is_released { return "done" }
  blocker = custody.release_blocker(state, name, now) else return "yes"
  "no short={blocker.matter}/{blocker.number}"
}
