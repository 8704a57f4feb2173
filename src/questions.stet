// What a custodian is asked about a piece, and what the right answer is.
import ./matters { PieceSize }
import ./names { Digest, TaskId }

pub data Question { offset: Size, length: PieceSize, asked_at: Moment }

pub fn whole_piece(size: PieceSize, now: Moment) -> Question {
  Question { offset: 0, length: size, asked_at: now }
}

// The task's random ID comes first, so no part of the hash can be worked out in advance.
pub fn Question.right_answer(self, id: TaskId, piece: [u8]) -> Digest {
  names.digest_of(concat([id, piece[@offset..@offset + @length]]))
}
