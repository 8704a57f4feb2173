// What we know about one custodian's copy of one piece. Other modules can't write its fields.
import server/store
import ./matters { Days }

// Every piece is questioned within this many completed visits.
pub const visits_per_round = 10

// A custodian that knows it would fail could stall, so a copy stops counting after this long.
const time_to_answer = 1h

pub type Status =
  | unsent    // The custodian hasn't received it yet.
  | unproven  // It was delivered, repaired or fetched, and hasn't been questioned since.
  | sound     // It passed its latest question.
  | suspect   // It was sound, until a neighbor's failure, a fetch or a question that was set aside.
  | decayed   // It failed its latest question, and hasn't been repaired yet.

// Where a copy stands in the latest audit that covered it.
pub type AuditStatus =
  | uncovered
  // `first_visit` is its custodian's first to begin after the order. `can_clear` says that it has
  // an open question on the whole piece, which was set after the order.
  | waiting(first_visit: Size, can_clear: Bool)
  | cleared

pub type PieceCopy {
  pub readonly status: Status,
  // The custodian's visit that last assigned, delivered or questioned it, or in which a fetch left
  // it unproven.
  pub readonly visit: Size,
  pub readonly checked_at: Moment? = none,  // When the latest question that it answered was set.
  pub readonly open_since: Moment? = none,  // When the question that it has yet to answer was set.
  pub readonly is_marked: Bool = false,     // Our master is damaged. It's here for the indexes.
  // The visit that requested it, until its next task is done.
  pub readonly requested_in: Size? = none,
  pub readonly audit: AuditStatus = :uncovered,
  // While it was waiting, it gave a wrong answer, or was fetched without being owed.
  pub readonly has_failed_audit: Bool = false,
}
  // No question is open on a piece that's waiting to be sent, so any that's open is a fresh one.
  where open_since is none or status is not :unsent | :decayed
  // Only an answer gives a copy a pass, or moves it on from being unproven.
  claim every method except [record_answer] {
    @checked_at == old @checked_at
      and (if @status is :sound { old @status is :sound })
      and (if old @status is :unproven { @status is :unproven and @visit == old @visit })
  }
  // A question that's closed with no answer leaves the copy not counting.
  claim every method except [record_answer] {
    if old @open_since is not none { @open_since is not none or @status is not :sound }
  }
  // Only an answer or a new order changes what an audit has found, but a fetch can fail a copy.
  claim every method except [record_answer] { (@audit is :cleared) == (old @audit is :cleared) }
  claim every method except [record_answer, record_fetch] {
    @has_failed_audit == old @has_failed_audit
  }

pub PieceCopy is store.Row

pub fn PieceCopy.new(visit: Size, is_marked: Bool = false) -> PieceCopy {
  PieceCopy { status: :unsent, visit, is_marked }
}

// Whether damage to our master has taken the copy off the usual schedule. Each visit then requests
// it, until one finds the master whole and sends or questions it instead.
pub fn PieceCopy.is_held_back(self) -> Bool { @is_marked or @requested_in is not none }

// The first visit that can't be completed without sending or questioning a copy that isn't held
// back.
pub fn PieceCopy.due_visit(self) -> Int {
  match @status {
    :unsent | :decayed | :suspect => @visit
    :unproven => @visit + 1
    :sound => @visit + visits_per_round
  }
}

// Whether the copy has been questioned often enough, once its custodian has completed this many
// visits. A copy that's new, has failed or was requested can't wait past the next visit.
pub spec fn PieceCopy.is_on_schedule(self, completed_visits: Int) -> Bool {
  if @requested_in is some(visit) {
    completed_visits <= visit
  } else if @status is :sound | :suspect {
    completed_visits - @visit < 10
  } else {
    completed_visits <= @visit
  }
}

// Whether the piece has to be sent before it can be questioned.
pub fn PieceCopy.is_owed(self) -> Bool { @status is :unsent | :decayed }

pub fn PieceCopy.is_waiting(self) -> Bool { @audit is :waiting(_, _) }

pub spec fn PieceCopy.without_failure(self) -> PieceCopy {
  PieceCopy { ..self, has_failed_audit: false }
}

// The first visit that sets an audit's question on this copy. One that isn't sound needs none,
// since it already has a repair or a question on the whole piece coming.
pub fn PieceCopy.audit_visit(self) -> Int? {
  if @status is :sound and @audit is :waiting(first_visit, _) { first_visit } else { none }
}

pub fn PieceCopy.is_audited_in(self, visit: Int) -> Bool {
  @audit_visit() is some(first) and first <= visit
}

// What README.md means by a verified copy. Claims count with this, and not with `is_verified` or
// its constants, so that a slip in the code can't change the rule too.
pub spec fn PieceCopy.counts(self, recent_days: Int, now: Moment) -> Bool {
  @status is :sound
    and (@checked_at is some(passed) and passed <= now and now - passed < 24h * recent_days)
    and (if @open_since is some(asked) { asked <= now and now - asked < 1h })
}

pub fn PieceCopy.is_verified(self, recent_days: Days, now: Moment) -> Bool {
  claim result == @counts(recent_days, now)

  is_stalled = @open_since is some(since) and not is_within(time_to_answer, since, now)
  is_recent = @checked_at is some(at) and is_within(24h * recent_days, at, now)
  @status is :sound and is_recent and not is_stalled
}

// A start that's in the future doesn't count, or a clock that once ran ahead could make a copy look
// recent for years.
fn is_within(span: Duration, start: Moment, now: Moment) -> Bool {
  start <= now and now - start < span
}

// Records that the custodian has stored the piece.
pub fn PieceCopy.receive(edit self, visit: Size) {
  require @is_owed()

  claim @status is :unproven and @open_since is none

  @status = :unproven
  @visit = visit
  @requested_in = none
}

// Records that the custodian has fetched the piece, in this visit or outside any. That's a repair,
// so a visit leaves its question to the next, unless the copy is due for one now.
pub fn PieceCopy.record_fetch(edit self, during: Size?) {
  require @open_since is none

  if @is_waiting() and not @is_owed() { @has_failed_audit = true }

  if during is some(visit)
      and @status is :sound
      and @requested_in is none
      and visit < @due_visit() {
    @status = :unproven
    @visit = visit
  } else {
    @doubt()
  }
}

pub fn PieceCopy.ask(edit self, now: Moment, is_whole: Bool) {
  require not @is_owed()

  @open_since = now
  if @audit is :waiting(first_visit, _) { @audit = :waiting(first_visit, can_clear: is_whole) }
}

pub fn PieceCopy.record_answer(edit self, is_right: Bool, visit: Size) {
  require @open_since is not none

  claim (@status is :sound) == is_right

  @checked_at = @open_since.take()
  @status = if is_right { :sound } else { :decayed }
  @visit = visit
  @requested_in = none

  if @audit is :waiting(first_visit, can_clear) {
    @audit = if is_right and can_clear { :cleared } else { :waiting(first_visit, can_clear: false) }
    if not is_right { @has_failed_audit = true }
  }
}

// Stops the copy counting until it passes a question on the whole piece. One that isn't sound
// already has a repair or such a question coming.
pub fn PieceCopy.doubt(edit self) {
  if @status is :sound { @status = :suspect }
}

pub fn PieceCopy.with_mark(self, is_marked: Bool) -> PieceCopy { PieceCopy { ..self, is_marked } }

// Records that the custodian was asked to offer this copy for our damaged master. The answer to a
// question that was open may have been wrong, so it then has to pass one on the whole piece.
pub fn PieceCopy.request(edit self, visit: Size) {
  if @open_since.take() is not none { @doubt() }
  @requested_in = visit
  if @audit is :waiting(first_visit, _) { @audit = :waiting(first_visit, can_clear: false) }
}

pub fn PieceCopy.with_new_audit(self, first_visit: Size) -> PieceCopy {
  PieceCopy { ..self, audit: :waiting(first_visit, can_clear: false), has_failed_audit: false }
}
