// A full audit of a matter. Each copy records where it stands, so the findings are counted from
// them.
import ./matters { PieceId, PieceNumber }
import ./names { Name }
import ./rejection { Rejection }
import ./state { State }

pub data Audit {
  ordered_at: Moment,
  holders: List<Name>,  // The matter's holders at that moment, by name.
}

// Makes every holder's copies of the matter wait, in place of any earlier audit.
pub fn order(edit state: State, matter_name: Name, now: Moment) {
  matter = state.matter(matter_name)
  if matter.holders.is_empty() { fail Rejection.unheld }

  for holder in matter.holders {
    first_visit = state.custodian(holder).next_visit_number()
    for number in 0..matter.terms.piece_count() {
      id = PieceId { matter: matter_name, number }
      state.copies.put((holder, id), state.copy_of(holder, id).with_new_audit(first_visit))
    }
  }

  state.audits.put(matter_name, Audit { ordered_at: now, holders: matter.holders.sorted() })
}

// What an audit has found of one covered firm's copies.
pub data Findings { cleared: Size = 0, waiting: Size = 0, failed: List<PieceNumber> = [] }

pub fn findings(state: State, matter_name: Name, holder: Name) -> Findings {
  matter = state.matters.get(matter_name) else panic("a matter is never removed")
  var found = Findings {}
  is_released = not matter.holders.has(holder)
  for number in 0..matter.terms.piece_count() {
    held = state.copy_of(holder, PieceId { matter: matter_name, number })
    if held.audit is :cleared { found.cleared += 1 }
    if held.is_waiting() and not is_released { found.waiting += 1 }
    if held.has_failed_audit { found.failed.push(number) }
  }

  found
}
