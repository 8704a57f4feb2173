// The server's own copy of each piece, which custodians' copies are sent from and judged against.
//
// A file is named after its digest, so two uploads that race can't put different bytes under one
// name. It's saved before the row that refers to it, and a crash in between leaves a spare file.
import io
import ./matters { Piece, PieceId }
import ./names { Digest, Name }
import ./state { State }

pub type Masters { folder: Path }

// The master can't be read, or no longer has the bytes that were uploaded.
pub data Damaged { piece: PieceId }

pub fn Masters.new(data: Path) -> Masters { Masters { folder: "{data}/pieces" } }

fn Masters.folder_of(self, matter: Name) -> Path { "{@folder}/{matter}" }

fn Masters.file_of(self, matter: Name, digest: Digest) -> Path { "{@folder_of(matter)}/{digest}" }

pub fn Masters.save(self, matter: Name, digest: Digest, bytes: [u8]) {
  // An upload that was cut off may have left both folders unsynced, and a call only makes up for
  // that in its deepest.
  io.make_folders(@folder)
  io.make_folders(@folder_of(matter))
  io.save(@file_of(matter, digest), bytes)
}

pub fn Masters.read(self, id: PieceId, piece: Piece) -> List<u8> {
  claim if succeeds { piece.describes(result) }

  // Only `Damaged` gets a master mended. Any other failure has to be one that passes by itself.
  claim if fails io.Error(failure) { failure.reason.is_transient() or failure.reason is :canceled }

  bytes = io.read(@file_of(id.matter, piece.digest), piece.size) catch failure {
    if failure.reason is :busy | :too_many | :canceled { fail failure }
    Log.line("can't read a master: {failure}")
    fail Damaged { piece: id }
  }

  if names.digest_of(bytes) != piece.digest { fail Damaged { piece: id } }
  bytes
}

// Returns a symbolic link that the server may not follow, so that any master behind it would look
// damaged. The runtime refuses one that leads out of the folder that it's in.
pub fn Masters.find_refused_link(self, state: State) -> Text? {
  if is_refused_link(@folder) { return "{@folder}" }
  for matter in state.matters.all().keys() {
    folder = @folder_of(matter)
    if is_refused_link(folder) { return "{folder}" }
  }

  for row in state.pieces.all() {
    file = @file_of(row.key().matter, row.value().digest)
    if is_refused_link(file) { return "{file}" }
  }

  none
}

// Any other fault is left for a read to find, since a damaged master mustn't stop the server.
fn is_refused_link(path: Path) -> Bool {
  entry = io.stat_no_follow(path) catch _ { return false }
  if entry?.kind != :link { return false }
  _ = io.stat(path) catch failure { return failure.reason is :denied }
  false
}
