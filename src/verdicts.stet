// Judging an answer. Only this module can make a Verdict, and only a Verdict can make a copy sound.
import codec
import sha256
import ./custodians { Task }
import ./matters { Piece }
import ./names { Digest }

// It keeps what it was judged against, since the master is read before the change that records it.
pub type Verdict {
  pub readonly task: Task,
  pub readonly piece: Piece,
  pub readonly checksum: Digest?,  // There's none if the custodian has lost the piece.
  pub readonly is_right: Bool,
  master: ProofOnly<List<u8>>,
}
  claim if @checksum is some(given) {
    @piece.describes(@master) and @is_right == is_right_answer(given, @task, @master)
  } else {
    not @is_right
  }

// Whether this is the hash of the task's ID, followed by the stretch that it asks about.
pub spec fn is_right_answer(checksum: Digest, task: Task, bytes: [u8]) -> Bool {
  task.job is :ask(question)
    and question.offset + question.length <= bytes.size
    and checksum == codec.hex_of(
      sha256.sha256_of(task.id.bytes + bytes[question.offset..question.offset + question.length])
    )
}

pub fn judge(task: Task, piece: Piece, master: [u8], checksum: Digest) -> Verdict {
  proved require piece.describes(master)

  :ask(question) = task.job else panic("only a question has an answer")
  is_right = checksum == question.right_answer(task.id, master)
  Verdict { task, piece, checksum, is_right, master: proof_only(master) }
}

pub fn lost(task: Task, piece: Piece) -> Verdict {
  Verdict { task, piece, checksum: none, is_right: false, master: proof_only([]) }
}
