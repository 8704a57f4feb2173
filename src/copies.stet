// What we know about one custodian's copy of one piece. Other modules can't write its fields.
import server/store
import ./matters { Days }

pub type Status =
  | unsent    // The custodian hasn't received it yet.
  | unproven  // It was delivered or repaired, and hasn't been questioned since.
  | sound     // It passed its latest question.
  | suspect   // It was sound, but a piece near it has failed since.
  | decayed   // It failed its latest question, and hasn't been repaired yet.

pub type PieceCopy {
  pub readonly status: Status,
  pub readonly visit: Size,  // The custodian's visit that last questioned it, or that delivers it.
  pub readonly asked_at: Moment? = none,  // When the latest question that it answered was set.
}

pub PieceCopy is store.Row

pub fn PieceCopy.new(visit: Size) -> PieceCopy { PieceCopy { status: :unsent, visit } }

// A pass that's dated in the future doesn't count, or a clock that once ran ahead could make a copy
// look recent for years.
pub fn PieceCopy.is_verified(self, recent_days: Days, now: Moment) -> Bool {
  @status is :sound and @asked_at is some(at) and at <= now < at + 24h * recent_days
}

// Records that the custodian has stored the piece.
pub fn PieceCopy.receive(edit self, visit: Size) {
  @status = :unproven
  @visit = visit
}

pub fn PieceCopy.record_answer(edit self, is_right: Bool, visit: Size, asked_at: Moment) {
  require @status is not :unsent | :decayed

  @status = if is_right { :sound } else { :decayed }
  @visit = visit
  @asked_at = asked_at
}

// Records that a piece near this one has failed. A copy that isn't sound already has a repair or a
// question on the whole piece coming.
pub fn PieceCopy.doubt(edit self) {
  if @status is :sound { @status = :suspect }
}
