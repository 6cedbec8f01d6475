// The values that cross the wire and the disk. Each one's limits are part of its type, so they're
// checked once, where it's read.

// The name of a register.
pub type Name = Text where is_name(it), "must be 1 to 64 of a-z, 0-9, - and _"

fn is_name(text: Str) -> Bool {
  1 <= text.size <= 64 and text.bytes.all(c => c is 'a'..='z' | '0'..='9' | '-' | '_')
}

// The name that a token belongs to.
pub type Caller = Text
