// The report, which has a line for each matter, each custodian, each audit and each mark, in turn,
// and the findings of one audit.
import time
import ./audits { Audit, Findings }
import ./custodians { Custodian }
import ./custody
import ./damage
import ./matters { Matter, PieceId }
import ./names { Name }
import ./rejection { Rejection }
import ./state { State }

pub fn lines(state: State, now: Moment) -> List<Text> {
  claim result.size
    == state.matters.size() + state.custodians.size() + state.audits.size() + state.marks.size()
  claim every at, (name, matter) in state.matters.entries() {
    result[at] == matter_line(state, name, matter, now)
  }

  claim every at, (name, custodian) in state.custodians.entries() {
    result[state.matters.size() + at] == custodian_line(state, name, custodian, now)
  }

  claim every at, (name, audit) in state.audits.entries() {
    result[state.matters.size() + state.custodians.size() + at] == audit_line(state, name, audit)
  }

  claim every at, (id, _) in state.marks.entries() {
    result[state.matters.size() + state.custodians.size() + state.audits.size() + at]
      == mark_line(id)
  }

  state.matters.all().to_list().map(((name, matter)) => matter_line(state, name, matter, now))
    + state.custodians.all()
      .to_list()
      .map(((name, custodian)) => custodian_line(state, name, custodian, now))
    + state.audits.all().to_list().map(((name, audit)) => audit_line(state, name, audit))
    + state.marks.all().to_list().map(((id, _)) => mark_line(id))
}

fn audit_line(state: State, name: Name, audit: Audit) -> Text {
  found = audit.holders.map(holder => audits.findings(state, name, holder))
  "AUDIT {name} ordered={time.date(audit.ordered_at)} waiting={found.sum(it => it.waiting)}"
    + " failed={found.sum(it => it.failed.size)}"
}

pub fn findings_lines(state: State, name: Name) -> List<Text> {
  audit = state.audits.get(name) else fail Rejection.missing
  var holders = List<Text>(), failures = List<Text>()
  for holder in audit.holders {
    Findings { cleared, waiting, failed } = audits.findings(state, name, holder)
    holders.push("HOLDER {holder} cleared={cleared} waiting={waiting} failed={failed.size}")
    for number in failed { failures.push("FAILED {holder} {number}") }
  }

  holders + failures
}

fn mark_line(id: PieceId) -> Text { "DAMAGED {id.matter} {id.number}" }

fn matter_line(state: State, name: Name, matter: Matter, now: Moment) -> Text {
  MatterCounts { verified, short } = count_matter(state, name, matter, now)
  "MATTER {name} verified={verified} required={matter.terms.required_copies} short={short}"
    + " pieces={matter.terms.piece_count()} uploaded={matter.uploaded}"
    + " custodians={matter.holders.join(",")}"
}

data MatterCounts { verified: Size, short: Size }

fn count_matter(state: State, name: Name, matter: Matter, now: Moment) -> MatterCounts {
  // A matter has as many verified copies as its weakest piece has.
  claim every number in 0..matter.terms.piece_count() {
    custody.verified_count(state.copies, matter, PieceId { matter: name, number }, now)
      >= result.verified
  }

  claim any number in 0..matter.terms.piece_count() {
    custody.verified_count(state.copies, matter, PieceId { matter: name, number }, now)
      == result.verified
  }

  claim result.short == range_list(0, matter.terms.piece_count()).count(number => {
    custody.verified_count(state.copies, matter, PieceId { matter: name, number }, now)
      < matter.terms.required_copies
  })

  counts = List.filled_by(matter.terms.piece_count(), number => {
    custody.verified_copies(state, matter, PieceId { matter: name, number }, now)
  })

  MatterCounts {
    verified: counts.min() else panic("a matter has at least one piece"),
    short: counts.count(count => count < matter.terms.required_copies),
  }
}

fn custodian_line(state: State, name: Name, custodian: Custodian, now: Moment) -> Text {
  // Staff see every count of fetches, even a released firm's.
  claim if custodian.fetches > 0 { result.contains(" fetched={custodian.fetches}") }

  CustodianCounts { verified, pieces } = count_custodian(state, name, now)
  fetched = if custodian.fetches == 0 { "" } else { " fetched={custodian.fetches}" }
  "CUSTODIAN {name} verified={verified} pieces={pieces} visits={custodian.completed_visits}"
    + " wrong={custodian.wrong_answers}{fetched}"
    + " release={release_verdict(state, name, custodian, now)}"
}

data CustodianCounts { verified: Int, pieces: Int }

fn count_custodian(state: State, name: Name, now: Moment) -> CustodianCounts {
  spec its_matters = state.matters.entries().filter(entry => entry.1.holders.has(name))
  claim result.pieces == its_matters.sum(entry => entry.1.terms.piece_count())
  claim result.verified
    == its_matters.sum(entry => verified_piece_count(state, name, entry.0, entry.1, now))

  var pieces = 0, verified = 0
  for (matter_name, matter) in state.matters_held_by(name) {
    pieces += matter.terms.piece_count()
    verified += verified_pieces(state, name, matter_name, matter, now)
  }

  CustodianCounts { verified, pieces }
}

spec fn verified_piece_count(
  state: State,
  holder: Name,
  name: Name,
  matter: Matter,
  now: Moment,
) -> Int {
  range_list(0, matter.terms.piece_count()).count(number => {
    custody.has_verified_copy(state.copies, holder, matter, PieceId { matter: name, number }, now)
  })
}

fn verified_pieces(state: State, holder: Name, name: Name, matter: Matter, now: Moment) -> Int {
  claim result == verified_piece_count(state, holder, name, matter, now)

  var verified = 0
  for number in 0..matter.terms.piece_count() {
    held = state.copy_of(holder, PieceId { matter: name, number })
    if held.is_verified(matter.terms.recent_days, now) { verified += 1 }
  }

  verified
}

fn release_verdict(state: State, name: Name, custodian: Custodian, now: Moment) -> Text {
  // `custody.release` succeeds on the same condition.
  claim (result == "yes")
    == (not custodian.is_released
      and not damage.affects(state, name)
      and custody.can_spare(state, name, now))
  claim (result == "done") == custodian.is_released

  if custodian.is_released { return "done" }
  if damage.first_mark(state, name) is some(id) { return "no damaged={id.matter}/{id.number}" }
  blocker = custody.release_blocker(state, name, now) else return "yes"
  "no {blocker.reason.name}={blocker.piece.matter}/{blocker.piece.number}"
}
