// Why a request was rejected. The client gets "ERR" and the case's name.
pub type Rejection =
  | syntax  // The line isn't a command, or an argument is malformed or out of range.
  | token   // The token is wrong.
  | busy    // The server can't do this now. Try again later.
  | denied  // This caller may not do that.
  | exists  // The matter is already there, with other terms.
