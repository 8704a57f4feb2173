// The words that commands, replies and rows use. Each is checked once, where it's read.
import codec
import sha256

// The name of a matter or of a custodian.
pub type Name = Text where is_name(it)

fn is_name(text: Str) -> Bool {
  1 <= text.size <= 64 and text.bytes.all(c => c is 'a'..='z' | '0'..='9' | '-' | '_')
}

// A SHA-256 hash, in lower-case hexadecimal.
pub type Digest = Text where is_hex(it, 64)

// Sixteen random bytes, in lower-case hexadecimal.
pub type TaskId = Text where is_hex(it, 32)

fn is_hex(text: Str, size: Int) -> Bool {
  text.size == size and text.bytes.all(c => c is '0'..='9' | 'a'..='f')
}

pub fn digest_of(bytes: [u8]) -> Digest {
  Digest.of(codec.hex(sha256.sha256(bytes))) else panic("32 bytes make 64 digits")
}

pub fn new_task_id() -> TaskId {
  TaskId.of(codec.hex(Random.bytes(16))) else panic("16 bytes make 32 digits")
}
