// What the scenes share: connections, restarts, uploads, and reading what the server says.
import codec
import sha256
import server/scenarios { write_bytes }

pub const firms: List<Text> = ["alpha", "bravo", "cedar"]

// ## Connections and restarts

pub fn token_of(name: Str) -> Text { "{name}-0123456789abcdef" }

// Sends a line on the named connection, which stays open. The reply is empty if there wasn't one.
pub fn send(connection: Str, line: Str) -> Text {
  write_bytes(connection, "{line}\n", 10s).bytes().utf8_lossy().trim_end()
}

pub fn sign_in(connection: Str, name: Str) {
  role = if name == "staff" { "STAFF" } else { "CUSTODIAN" }
  expect send(connection, "{role} {token_of(name)}") == "OK"
}

// Gives staff and each firm a connection under its own name.
pub fn sign_in_everyone() {
  sign_in("staff", "staff")
  for name in firms { sign_in(name, name) }
}

pub fn reconnect_everyone() {
  scenarios.close("staff")
  for name in firms { scenarios.close(name) }
  sign_in_everyone()
}

pub fn restart_after_kill() {
  scenarios.kill()
  start_again()
}

pub fn restart_after_power_loss() {
  scenarios.power_loss()
  start_again()
}

fn start_again() {
  scenarios.start([])
  reconnect_everyone()
}

// ## Pieces and their masters

pub fn hash(bytes: [u8]) -> Text { codec.hex(sha256.sha256(bytes)) }

// Returns bytes that differ from one piece to another, and along each piece.
pub fn piece_bytes(matter: Str, number: Int) -> List<u8> {
  List.filled_by(8, part => hash("{matter} {number} {part}")).join("").into_bytes()
}

// Returns an archive of this many bytes, cut into pieces of 500 that all differ.
pub fn archive_of(size: Int) -> List<List<u8>> {
  List.filled_by(size.ceil_div(500), number => {
    copy piece_bytes("archive", number)[..min(500, size - 500 * number)]
  })
}

pub fn master_path(matter: Str, number: Int) -> Text {
  master_path_of(matter, piece_bytes(matter, number))
}

pub fn master_path_of(matter: Str, piece: [u8]) -> Text { "data/pieces/{matter}/{hash(piece)}" }

pub fn put(connection: Str, matter: Str, number: Int, bytes: [u8]) -> Text {
  command = concat(["PUT {matter} {number} {bytes.size} {hash(bytes)}\n", bytes])
  write_bytes(connection, command, 10s).bytes().utf8_lossy().trim_end()
}

// Returns the reply to a GET that gives this piece.
pub fn piece_reply(piece: [u8]) -> Text { "OK {piece.size} {hash(piece)}\n{piece.utf8_lossy()}" }

// Returns "piece" if the reply is exactly the piece that was uploaded, and otherwise the reply.
pub fn get(connection: Str, matter: Str, number: Int) -> Text {
  bytes = piece_bytes(matter, number)
  reply = write_bytes(connection, "GET {matter} {number}\n", 10s).bytes()
  if reply == concat(["OK 512 {hash(bytes)}\n", bytes]) { return "piece" }
  reply.utf8_lossy().trim_end()
}

// Uploads a matter whose passed questions count for 30 days, and assigns it to `holders`.
pub fn add_matter(matter: Str, pieces: Int, required_copies: Int, holders: [Str]) {
  expect send("staff", "OPEN {matter} {pieces * 512} 512 {required_copies} 30") == "OK {pieces} 0"
  for number in 0..pieces {
    expect put("staff", matter, number, piece_bytes(matter, number)) == "OK"
  }

  for name in holders { expect send("staff", "ASSIGN {matter} {name}") == "OK" }
}

// Like `add_matter`, for a test that chooses the bytes. The matter needs one copy.
pub fn add_archive(matter: Str, pieces: [List<u8>], holders: [Str]) {
  size = pieces.sum(piece => piece.size)
  expect send("staff", "OPEN {matter} {size} {pieces[0].size} 1 30") == "OK {pieces.size} 0"
  for number, piece in pieces { expect put("staff", matter, number, piece) == "OK" }
  for name in holders { expect send("staff", "ASSIGN {matter} {name}") == "OK" }
}

// ## Replies, reports and findings

pub fn number_in(word: Str) -> Int { word.to_int() else panic("not a number: {word}") }

pub fn id_of(task: Str) -> Text { task.split(' ').get(1) else panic("not a task: {task}") }

pub fn reported(subject: Str, field: Str) -> Text {
  field_of(send("staff", "REPORT"), subject, field)
}

// Returns one field from a report's line about a matter or a custodian.
pub fn field_of(report: Str, subject: Str, field: Str) -> Text {
  line = report.lines().first_where(line => line.split(' ').get(1) == subject)
    else panic("{subject} isn't in the report")
  line.split(' ').filter_map(word => word.strip_prefix("{field}=")).join("")
}

// Returns what follows each DAMAGED, such as "acme 0".
pub fn marks_in(report: Str) -> List<Text> {
  report.lines().filter_map(line => line.strip_prefix("DAMAGED ")).map(mark => "{mark}")
}

pub fn order_audit(matter: Str) { expect send("staff", "AUDIT {matter}") == "OK" }

// Returns the lines after the reply's first, which has to count them.
pub fn findings(matter: Str) -> List<Text> {
  reply = send("staff", "FINDINGS {matter}")
  lines = reply.lines()
  expect lines[0] == "OK {lines.size - 1}"
  lines[1..].map(line => "{line}")
}
