// The lines that the scenes send, and ways to read the replies. Nothing here talks to a node.
import json
import ../bloom
import ../protocol
import ../samples
import ../values { JoinKey, Row }

pub fn line_of(message: protocol.Message) -> Text { json.encode(message) }

pub fn hello(name: Str) -> Text {
  json.object().put("type", "hello").put("token", "the-token-of-{name}").finish()
}

// ## A keeper's messages

// `filters` is JSON, so that it can be malformed.
pub fn share(
  partners: [Text] = ["trade"],
  register: Str = "monuments",
  filters: Str? = none,
) -> Text {
  var message =
    json.object().put("type", "share").put("register", register).put("partners", copy partners)
  if filters is some(setting) { message = message.raw("filters", setting) }
  message.finish()
}

pub const filters_off: Text = share(filters: "false")
pub const filters_on: Text = share(filters: "true")

pub fn grant_to(partner: Str, fields: Str, register: Str = "monuments") -> Text {
  json.object()
    .put("type", "grant")
    .put("register", register)
    .put("partner", partner)
    .raw("fields", fields)
    .finish()
}

// Returns an update of "monuments". Each row is an id and a key, and its record names its id.
pub fn update(put: [(Str, Str)], remove: [Text] = []) -> Text {
  rows = put.map(((id, key)) => samples.row(id, key))
  json.object()
    .put("type", "update")
    .put("register", "monuments")
    .put("put", rows)
    .put("remove", copy remove)
    .finish()
}

pub fn update_of(put: [Row]) -> Text {
  line_of(:update(protocol.Update { register: "monuments", put }))
}

// Returns an update whose record is written just like this, even if that's malformed.
pub fn put_record(record: Str, id: Str = "m9") -> Text {
  row = `{"id":` + json.quote(id) + `,"key":"uus-9","record":` + record + "}"
  `{"type":"update","register":"monuments","put":[` + row + "]}"
}

// ## A peer's messages

// Unlike the planner's summary, this can have counts that contradict each other, or no sample.
pub data Summary is json.Json {
  rows: Int,
  row_bytes: Int,
  keys: Int,
  key_bytes: Int,
  sample: List<JoinKey>? = none,
}

pub const usual_summary: Summary = Summary {
  rows: 9,
  row_bytes: 4_000,
  keys: 3,
  key_bytes: 16,
  sample: ["pikk-1", "uus-9"],
}

// This describes demo/licences.csv.
pub const licences_summary: Summary = Summary { rows: 4, row_bytes: 320, keys: 3, key_bytes: 27 }

pub const large_summary: Summary = Summary {
  rows: 100_000,
  row_bytes: 8_000_000,
  keys: 100_000,
  key_bytes: 900_000,
}

// `fields` and `conditions` are JSON, so that they can be malformed.
pub fn join(
  summary: Summary = usual_summary,
  fields: Str? = none,
  conditions: Str? = none,
  register: Str = "monuments",
  purpose: Str = "licences",
) -> Text {
  var message = json.object()
    .put("type", "join")
    .put("register", register)
    .put("purpose", purpose)
    .put("summary", summary)
  if fields is some(asked) { message = message.raw("fields", asked) }
  if conditions is some(asked) { message = message.raw("where", asked) }
  message.finish()
}

pub fn batch_of(keys: [JoinKey]) -> Text {
  line_of(:keys(protocol.KeyBatch { keys: Map.of(keys, key => (key, 1)) }))
}

pub const two_keys = `{"type":"keys","keys":{"pikk-1":3,"uus-9":1}}`
pub const passes_everything = `{"type":"narrow","seed":1,"hashes":1,"bits":"/w=="}`
pub const ask_for_filter = `{"type":"filter","hashes":16}`
pub const fetch = `{"type":"fetch"}`
pub const cancel = `{"type":"cancel"}`

// ## Replies

pub const page_size = 1_000

pub fn type_of(reply: Str) -> Text { json.parse(reply).at("type").text() }

// Returns the `match_bytes` of a proposal or of its entry.
pub fn estimate_in(text: Str) -> Int? { json.parse(text).root().get("match_bytes")?.int() }

pub fn filter_in(reply: Str) -> bloom.Filter {
  :filter(filter) = json.decode<protocol.Reply>(reply) else panic("the reply isn't a filter")
  filter
}

pub fn has_more(page: Str) -> Bool { json.parse(page).at("more").bool() }

// Returns a page of matches as "key/id x repeats".
pub fn matches_in(reply: Str) -> List<Text> {
  json.parse(reply).at("matches").items().map(found => {
    id = found.at("id").text()
    expect found.at("record").text() == "record of {id}"
    "{found.at("key").text()}/{id} x {found.at("peer_rows").int()}"
  })
}

// Returns a page of matches as "id record", with each record's text as it was sent.
pub fn records_in(reply: Str) -> List<Text> {
  :matches(page) = json.decode<protocol.Reply>(reply) else panic("the reply isn't a page")
  page.matches.map(found => "{found.id} {found.record.text()}")
}
