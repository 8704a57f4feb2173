// The server's own copy of each piece, which custodians' copies are sent from and judged against.
//
// A file is named after its digest, so two uploads that race can't put different bytes under one
// name. It's saved before the row that refers to it, and a crash in between leaves a spare file.
import io
import ./names { Digest, Name }

pub type Masters { folder: Path }

pub fn Masters.new(data: Path) -> Masters { Masters { folder: "{data}/pieces" } }

pub fn Masters.save(self, matter: Name, digest: Digest, bytes: [u8]) {
  io.make_folders("{@folder}/{matter}")
  io.save("{@folder}/{matter}/{digest}", bytes)
}
