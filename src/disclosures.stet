// The log of what each peer has been told about a register. It only grows, so it's kept on disk.
import json { Json }
import server/store
import ./planner { Method }
import ./selection { Conditions, Fields }
import ./values { Caller, JoinKey, Name, Purpose, RowId }

// One join request, which all of its rounds' entries name.
pub data Request is Json { id: Text, peer: Caller, purpose: Purpose, register: Name, version: Int }

pub type Disclosure =
  | proposal(Proposed)  // how large the register is, and how much of the peer's sample it has
  | narrowed(Narrowed)  // how many of its keys have passed all of the peer's filters
  | filter(SentFilter)  // a filter of those keys
  | keys(SharedKeys)    // that the register has these keys, which the peer named
  | records(Records)    // these rows' records, which are whole unless it lists `fields`

pub Disclosure is Json { tag = :member("type") }

pub fn Disclosure.uses_filter(self) -> Bool { self is :narrowed(_) | :filter(_) }

pub data Proposed {
  method: Method,
  rows: Int,
  keys: Int,
  match_bytes: Int? = none,
  sample_hits: List<JoinKey>,
  fields: Fields? = none,
  conditions: Conditions? = none,
}

pub Proposed is Json { conditions as "where" }

pub data Narrowed { candidates: Int }
pub data SentFilter { candidates: Int, hashes: Int, bytes: Int }
pub data SharedKeys { keys: List<JoinKey> }
pub data Records { rows: List<ReleasedRow>, fields: Fields? = none }
pub data ReleasedRow { id: RowId, key: JoinKey }

pub data Entry is Json { at: Moment, request: Request, disclosed: Disclosure }

// The entries that follow a position in the log. `next` is the position after the last of them.
pub data Excerpt { entries: List<Entry>, next: Int, more: Bool }

pub type DisclosureLog { entries: store.Table<Int, Entry, store.OnDisk> = store.Table() }

pub DisclosureLog is store.Tables

pub fn DisclosureLog.new() -> DisclosureLog { DisclosureLog {} }

pub fn DisclosureLog.append(edit self, take entry: Entry) {
  spec position = old @entries.count_in(:all) + 1
  claim identical(@entries.row(position), some(old entry))
  claim @entries.differs_only_at(old @entries, position)

  @entries.insert(@entries.size() + 1, entry)
}

pub fn DisclosureLog.extends(self, before: DisclosureLog) -> Bool {
  @entries.all_old_rows(before.entries, _ => false)
}

// The excerpt ends with the entry that takes it to `max_bytes` of JSON.
pub fn DisclosureLog.excerpt(self, after: Size, max_bytes: Int = 1 << 20) -> Excerpt {
  var entries = List<Entry>(), next: Int = after, bytes = 0
  for row in @entries.all().after(after) {
    if bytes >= max_bytes { return Excerpt { entries, next, more: true } }
    entry = row.value()
    bytes += json.encode(entry).size
    entries.push(entry)
    next = row.key()
  }

  Excerpt { entries, next, more: false }
}
