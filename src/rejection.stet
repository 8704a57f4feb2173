// Why a command was rejected. The client gets "ERR" and the case's name.
pub type Rejection =
  | syntax      // The line isn't a command, or an argument is malformed or out of range.
  | token       // The token is wrong.
  | busy        // The server can't do this now. Try again later.
  | denied      // This caller may not do that.
  | exists      // The matter or the piece is already there, and is different.
  | missing     // There's no such matter, piece, custodian or audit.
  | order       // An earlier piece hasn't been uploaded yet.
  | size        // The piece isn't the size that the matter's terms give it.
  | digest      // The bytes don't have the digest that came with them.
  | incomplete  // The matter can't be assigned until all of its pieces are uploaded.
  | unheld      // The matter can't be audited, since it has no holder.
  | away        // The custodian has no visit under way.
  | stale       // That isn't the custodian's open task.
  | unanswered  // The custodian can't fetch any piece while it has a question open.
  | released    // The custodian has been released.
