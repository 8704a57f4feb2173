// A matter is one case's archive, which is cut into pieces that are numbered from 0.
import codec
import sha256
import ./names { Digest, Name }

// These limits are generous choices of ours. Together they allow an archive of 1 TiB.
pub const max_piece_size = 16 << 20
pub const max_pieces = 65_536

pub type ArchiveSize = Int where 1 <= it <= max_piece_size * max_pieces
pub type PieceSize = Int where 1 <= it <= max_piece_size
pub type PieceNumber = Int where 0 <= it < max_pieces
pub type CopyCount = Int where 1 <= it <= 100
pub type Days = Int where 1 <= it <= 36_500

// What staff decide when they open a matter.
pub data Terms {
  size: ArchiveSize,
  piece_size: PieceSize,       // The last piece may be shorter.
  required_copies: CopyCount,  // Fewer verified copies of a piece than this are too few.
  recent_days: Days,           // How long a passed question counts for.
} where size <= piece_size * max_pieces

pub fn Terms.piece_count(self) -> Int {
  // Most claims range over this many pieces, so it mustn't leave out the archive's last bytes.
  claim (result - 1) * @piece_size < @size <= result * @piece_size

  @size.ceil_div(@piece_size)
}

pub fn Terms.size_of_piece(self, number: PieceNumber) -> Int {
  min(@piece_size, @size - number * @piece_size)
}

pub data Matter {
  terms: Terms,
  uploaded: Size = 0,        // Pieces are uploaded in order, so this also says where to resume.
  holders: List<Name> = [],  // The custodians that keep it.
} where holders.all(name => holders.count(other => other == name) == 1)

pub fn Matter.without(self, custodian: Name) -> Matter {
  claim result.terms == @terms and result.uploaded == @uploaded
  claim every name: Name {
    result.holders.has(name) == (@holders.has(name) and name != custodian)
  }

  Matter { ..self, holders: @holders.filter(holder => holder != custodian) }
}

pub data PieceId { matter: Name, number: PieceNumber }
pub PieceId is Ordered

pub data Piece { size: PieceSize, digest: Digest }

// Whether these bytes have the hash that was recorded when the piece was uploaded.
pub spec fn Piece.describes(self, bytes: [u8]) -> Bool {
  @digest == codec.hex_of(sha256.sha256_of(bytes))
}
