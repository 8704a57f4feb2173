// Parses a line into a command. README.md lists them.
import ./access { Role }
import ./matters { ArchiveSize, CopyCount, Days, Piece, PieceId, PieceNumber, PieceSize, Terms }
import ./names { Digest, Name, TaskId }

pub data SignIn { role: Role, token: Text }

pub type Command =
  | staff(StaffCommand)
  | custodian(CustodianCommand)
  | put(id: PieceId, piece: Piece)  // The piece's bytes follow the line.
  | get(PieceId)

pub type StaffCommand =
  | open(matter: Name, terms: Terms)
  | assign(matter: Name, custodian: Name)
  | report
  | release(custodian: Name)
  | audit(matter: Name)
  | findings(matter: Name)

pub type CustodianCommand =
  | visit
  | next
  | got(TaskId)
  | answer(id: TaskId, checksum: Digest?)  // There's no checksum if the piece has been lost.

pub fn parse_sign_in(line: [u8]) -> SignIn? {
  match (try line.utf8()).split(' ').list()[..] {
    ["STAFF", token] => SignIn { role: :staff, token }
    ["CUSTODIAN", token] => SignIn { role: :custodian, token }
    else => none
  }
}

pub fn parse(line: [u8]) -> Command? {
  match (try line.utf8()).split(' ').list()[..] {
    ["OPEN", matter, size, piece_size, copies, days] =>
      :staff(:open(try Name.of(matter), try parse_terms(size, piece_size, copies, days)))
    ["ASSIGN", matter, custodian] => :staff(:assign(try Name.of(matter), try Name.of(custodian)))
    ["REPORT"] => :staff(:report)
    ["RELEASE", custodian] => :staff(:release(try Name.of(custodian)))
    ["AUDIT", matter] => :staff(:audit(try Name.of(matter)))
    ["FINDINGS", matter] => :staff(:findings(try Name.of(matter)))
    ["VISIT"] => :custodian(:visit)
    ["NEXT"] => :custodian(:next)
    ["GOT", id] => :custodian(:got(try TaskId.of(id)))
    ["ANSWER", id, "missing"] => :custodian(:answer(try TaskId.of(id), none))
    ["ANSWER", id, checksum] => :custodian(:answer(try TaskId.of(id), try Digest.of(checksum)))
    ["PUT", matter, number, size, digest] => :put(try parse_piece_id(matter, number), Piece {
      size: try PieceSize.of(try size.parse_digits(10)),
      digest: try Digest.of(digest),
    })
    ["GET", matter, number] => :get(try parse_piece_id(matter, number))
    else => none
  }
}

fn parse_piece_id(matter: Str, number: Str) -> PieceId? {
  PieceId { matter: try Name.of(matter), number: try PieceNumber.of(try number.parse_digits(10)) }
}

fn parse_terms(size_word: Str, piece_size_word: Str, copies: Str, days: Str) -> Terms? {
  size = try ArchiveSize.of(try size_word.parse_digits(10))
  piece_size = try PieceSize.of(try piece_size_word.parse_digits(10))
  if size > piece_size * matters.max_pieces { return none }

  Terms {
    size,
    piece_size,
    required_copies: try CopyCount.of(try copies.parse_digits(10)),
    recent_days: try Days.of(try days.parse_digits(10)),
  }
}
