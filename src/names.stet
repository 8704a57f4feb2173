// The words that requests, replies and rows use. Each is checked once, where it's read.

// The name of a matter or of a custodian.
pub type Name = Text where is_name(it)

fn is_name(text: Str) -> Bool {
  1 <= text.size <= 64 and text.bytes.all(c => c is 'a'..='z' | '0'..='9' | '-' | '_')
}
