// A full audit of a matter. Each copy records where it stands, so the findings are counted from
// them.
import ./matters { PieceId, PieceNumber }
import ./names { Name }
import ./progress
import ./rejection { Rejection }
import ./state { Copies, State }

pub data Audit {
  ordered_at: Moment,
  holders: List<Name>,  // The matter's holders at that moment, by name.
}

// Makes every holder's copies of the matter wait, in place of any earlier audit.
pub fn order(edit state: State, matter_name: Name, now: Moment) {
  claim succeeds
    == ((old state).matters.row(matter_name) is some(matter) and matter.holders.size > 0)

  // No task changes, and nor does whether any copy counts as verified, now or later.
  claim every name: Name {
    state.custodians.row(name) == (old state).custodians.row(name)
  }

  claim every holder: Name, id: PieceId, days: Int, at: Moment {
    (state.copies.row((holder, id)) is some(held) and held.counts(days, at))
      == ((old state).copies.row((holder, id)) is some(was) and was.counts(days, at))
  }

  claim every holder: Name, id: PieceId {
    if succeeds {
      is_covered = id.matter == matter_name
        and (old state).matters.row(matter_name) is some(matter)
        and matter.holders.has(holder)
        and id.number < matter.terms.piece_count()
      waits_if(is_covered, old state, state.copies, holder, id)
    }
  }

  claim progress.keeps_counts((old state).copies, state.copies)

  matter = state.matter(matter_name)
  if matter.holders.is_empty() { fail Rejection.unheld }

  for done, holder in matter.holders {
    invariant every name: Name, id: PieceId {
      is_done = id.matter == matter_name
        and id.number < matter.terms.piece_count()
        and matter.holders[..done].has(name)
      waits_if(is_done, old state, state.copies, name, id)
    }

    custodian = state.custodians.get(holder) else panic("a holder is on record as a custodian")
    first_visit = custodian.next_visit_number()
    for number in 0..matter.terms.piece_count() {
      invariant every name: Name, id: PieceId {
        is_done = id.matter == matter_name
          and id.number < matter.terms.piece_count()
          and (matter.holders[..done].has(name) or (name == holder and id.number < number))
        waits_if(is_done, old state, state.copies, name, id)
      }

      invariant progress.keeps_counts((old state).copies, state.copies)

      id = PieceId { matter: matter_name, number }
      state.copies.put((holder, id), state.copy_of(holder, id).with_new_audit(first_visit))
    }
  }

  state.audits.put(matter_name, Audit { ordered_at: now, holders: matter.holders.sorted() })
}

// Whether a copy that's covered has begun to wait afresh, and any other is as it was.
spec fn waits_if(
  is_covered: Bool,
  before: State,
  after: Copies,
  holder: Name,
  id: PieceId,
) -> Bool {
  if not is_covered {
    return after.row((holder, id)) == before.copies.row((holder, id))
  }

  before.copies.row((holder, id)) is some(was)
    and before.custodians.row(holder) is some(custodian)
    and after.row((holder, id)) is some(now)
    and now.audit is :waiting(first_visit, false)
    and first_visit == custodian.completed_visits + (if custodian.visit is none { 1 } else { 2 })
    and not now.has_failed_audit
    and now == was.with_new_audit(first_visit)
}

// What an audit has found of one covered firm's copies.
pub data Findings { cleared: Size = 0, waiting: Size = 0, failed: List<PieceNumber> = [] }

pub fn findings(state: State, matter_name: Name, holder: Name) -> Findings {
  spec pieces = state.matters.row(matter_name)?.terms.piece_count() else 0
  claim result.cleared == range_list(0, pieces).count(number => {
    state.copies.row((holder, PieceId { matter: matter_name, number }))?.audit == :cleared
  })

  claim result.waiting == range_list(0, pieces).count(number => {
    state.is_holder(holder, matter_name)
      and state.copies.row((holder, PieceId { matter: matter_name, number }))?.audit
        is some(:waiting(_, _))
  })

  claim every number: PieceNumber {
    result.failed.has(number)
      == (number < pieces
        and state.copies.row((holder, PieceId { matter: matter_name, number }))?.has_failed_audit
          == true)
  }

  matter = state.matters.get(matter_name) else panic("a matter is never removed")
  var found = Findings {}
  is_released = not matter.holders.has(holder)
  for number in 0..matter.terms.piece_count() {
    held = state.copy_of(holder, PieceId { matter: matter_name, number })
    if held.audit is :cleared { found.cleared += 1 }
    if held.is_waiting() and not is_released { found.waiting += 1 }
    if held.has_failed_audit { found.failed.push(number) }
  }

  found
}
