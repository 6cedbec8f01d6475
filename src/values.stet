// The values that cross the wire and the disk. Each one's limits are part of its type, so they're
// checked once, where it's read.
import json { Json }

pub const max_line_bytes = 4 << 20
pub const max_batch = 10_000  // the most keys or rows in one message
pub const max_key_bytes = 256

// The name of a register.
pub type Name = Text where is_name(it), "must be 1 to 64 of a-z, 0-9, - and _"

fn is_name(text: Str) -> Bool {
  1 <= text.size <= 64 and text.bytes.all(c => c is 'a'..='z' | '0'..='9' | '-' | '_')
}

// The name that a token belongs to.
pub type Caller = Text

// What rows are joined on, such as a building's code. Keys are compared byte for byte.
pub type JoinKey = Text where 1 <= it.size <= max_key_bytes

// Tells a row from the others in its register. Any number of rows may share a key.
pub type RowId = Text where 1 <= it.size <= 256

// A row's full record, which is any JSON.
pub type Record = json.RawJson where it.text().size <= 65_536, "must be at most 65,536 bytes"

pub data Row is Json { id: RowId, key: JoinKey, record: Record }

// How many rows or keys a peer has. The limit keeps every product of counts within an Int.
pub type Count = Int where 0 <= it <= 1_000_000_000

// How many of a peer's rows have one key.
pub type Repeats = Count where it >= 1

// Why a peer wants a join, in its own words, for the log.
pub type Purpose = Text where not it.is_blank() and it.size <= 512, "must be 1 to 512 bytes of text"
