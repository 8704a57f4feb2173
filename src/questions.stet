// What a custodian is asked about a piece, and what the right answer is.
import ./matters { PieceSize }
import ./names { Digest, TaskId }

const min_spot_length = 32  // A much shorter stretch could be guessed.

pub data Question { offset: Size, length: PieceSize }

// All that's random about a new task. It's drawn beforehand, so that a proof can compare two runs.
pub data Draw { id: TaskId, length_roll: Size, start_roll: Size }

// A roll is so much larger than a piece that its remainders are as good as evenly spread.
pub fn Draw.random() -> Draw {
  Draw {
    id: names.new_task_id(),
    length_roll: Random.below(1 << 56),
    start_roll: Random.below(1 << 56),
  }
}

pub fn whole_piece(size: PieceSize) -> Question { Question { offset: 0, length: size } }

// Picks a random stretch, of an eighth to a quarter of the piece.
pub fn spot_check(size: PieceSize, draw: Draw) -> Question {
  claim result.offset + result.length <= size
  claim 8 * result.length >= size and result.length >= min(size, 32)

  shortest = size.ceil_div(8)
  length = min(max(shortest + draw.length_roll % shortest, min_spot_length), size)

  // Let the stretch overhang either end, and then slide it back in. If its start were drawn from
  // the offsets that fit, the first and last bytes would almost never be asked about.
  start = draw.start_roll % (size + length - 1) - (length - 1)
  Question { offset: start.clamp(0, size - length), length }
}

// The task's random ID comes first, so no part of the hash can be worked out in advance.
pub fn Question.right_answer(self, id: TaskId, piece: [u8]) -> Digest {
  names.digest_of(concat([id, piece[@offset..@offset + @length]]))
}
