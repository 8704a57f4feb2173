// What we know about one custodian's copy of one piece. Other modules can't write its fields.
import server/store

pub type Status =
  | unsent    // The custodian hasn't received it yet.
  | unproven  // It was delivered, and hasn't been questioned since.

pub type PieceCopy {
  pub readonly status: Status,
  pub readonly visit: Size,  // The custodian's visit that delivers it.
}

pub PieceCopy is store.Row

pub fn PieceCopy.new(visit: Size) -> PieceCopy { PieceCopy { status: :unsent, visit } }

// Records that the custodian has stored the piece.
pub fn PieceCopy.receive(edit self, visit: Size) {
  @status = :unproven
  @visit = visit
}
