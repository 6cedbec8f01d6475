// The messages. Each is one line of JSON, whose "type" names its case.
import json { Json }
import ./bloom
import ./disclosures
import ./matching
import ./planner
import ./refusal { Refusal }
import ./selection { Conditions, Fields, Selection }
import ./values { Caller, JoinKey, Name, Purpose, Record, Row, RowId, max_batch }

pub type Message =
  | hello(Hello)
  | share(Share)
  | grant(Grant)
  | update(Update)
  | log(ReadLog)
  | join(Join)
  | narrow(bloom.Filter)
  | filter(AskForFilter)
  | keys(KeyBatch)
  | rows(RowBatch)
  | fetch
  | cancel

pub Message is Json { tag = :member("type") }

pub data Hello { token: Text }

// Without `filters`, the register keeps its setting.
pub data Share { register: Name, partners: List<Caller>, filters: Bool? = none }

pub Share is Json { null_is_none = false }

pub data Grant { register: Name, partner: Caller, fields: GrantedFields }

pub type GrantedFields = only(Fields) | unlimited(All)
pub type All = all

pub GrantedFields is Json { tag = :untagged }

pub data Update { register: Name, remove: List<RowId> = [], put: List<Row> = [] }
  where remove.size + put.size <= max_batch, "may change at most 10,000 rows"

pub data ReadLog { after: Size = 0 }

pub data Join {
  register: Name,
  purpose: Purpose,
  summary: planner.Summary,
  fields: Fields? = none,
  conditions: Conditions? = none,
}

pub Join is Json {
  conditions as "where"
  null_is_none = false
}

pub fn Join.selection(self) -> Selection { Selection { fields: @fields, conditions: @conditions } }

pub data AskForFilter { hashes: bloom.Hashes }

pub data KeyBatch { keys: matching.Batch }
  where keys.size <= max_batch, "may have at most 10,000 keys"

// The last batch is answered with the first page of matches, which saves a round.
pub data RowBatch { rows: List<PeerRow>, more: Bool }
  where rows.size <= max_batch, "may have at most 10,000 rows"

pub data PeerRow { key: JoinKey, record: Record }

pub fn RowBatch.count_keys(self) -> matching.Batch {
  claim every key: JoinKey {
    (result.get(key) else 0) == @rows.count(row => row.key == key)
  }

  var counts = matching.Batch()
  for row in @rows { counts[row.key] = (counts.get(row.key) else 0) + 1 }
  counts
}

// How many of the peer's rows this message says have the key.
pub spec fn Message.peer_rows_with(self, key: JoinKey) -> Int {
  match self {
    :keys(batch) => batch.keys.get(key) else 0
    :rows(batch) => batch.rows.count(row => row.key == key)
    else => 0
  }
}

pub type Reply =
  | welcome(Welcome)
  | shared
  | granted
  | updated(Updated)
  | log(disclosures.Excerpt)
  | proposal(Proposal)
  | narrowed(disclosures.Narrowed)
  | filter(bloom.Filter)
  | confirmed(matching.Tally)
  | matches(matching.Page)
  | canceled
  | error(Problem)

pub Reply is Json { tag = :member("type") }

pub data Welcome { name: Caller }
pub data Updated { version: Int }

pub data Proposal {
  request: Text,
  version: Int,
  rows: Int,
  keys: Int,
  match_bytes: Int?,
  plan: planner.Plan,
  fields: Fields?,
}

pub data Problem { code: Text, message: Text }

pub fn refused(refusal: Refusal) -> Reply {
  :error(Problem { code: refusal.name, message: refusal.explanation })
}

pub fn malformed(failure: json.Error) -> Reply {
  :error(Problem { code: "malformed", message: failure.public_message() })
}

pub fn Reply.line(self) -> Text { json.encode(self) + "\n" }

// ## What the log has to say about a reply

pub spec fn Reply.discloses(self) -> Bool {
  match self {
    :proposal(_) | :narrowed(_) | :filter(_) | :confirmed(_) | :matches(_) => true
    :welcome(_) | :shared | :granted | :updated(_) | :log(_) | :canceled | :error(_) => false
  }
}

pub spec fn Reply.is_described_by(
  self,
  request: disclosures.Request,
  disclosed: disclosures.Disclosure,
) -> Bool {
  match disclosed {
    :proposal(logged) => self is :proposal(sent)
      and (sent.request, sent.version) == (request.id, request.version)
      and (sent.plan.method, sent.rows, sent.keys) == (logged.method, logged.rows, logged.keys)
      and sent.match_bytes == logged.match_bytes
      and identical(sent.fields, logged.fields)
    :narrowed(logged) => self is :narrowed(sent) and sent == logged
    :filter(logged) =>
      self is :filter(sent) and sent.hashes == logged.hashes and sent.bits.size == logged.bytes
    :keys(_) => self is :confirmed(_)
    :records(logged) => self is :matches(page) and have_same_ids_and_keys(logged.rows, page.matches)
  }
}

spec fn have_same_ids_and_keys(rows: [disclosures.ReleasedRow], matches: [matching.Match]) -> Bool {
  rows.size == matches.size
    and every i, row in rows { row.id == matches[i].id and row.key == matches[i].key }
}
