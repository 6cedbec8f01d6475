// Runs the real main on a simulated network, disk and clock, and talks to it. With messages.tests,
// this has each helper that the scenes of more than one file use.
import json
import server/scenarios { write_bytes }
import ../bloom
import ../main
import ../matching
import ../protocol
import ../samples
import ../values { JoinKey, Row }
import ./messages { fetch, filter_in, grant_to, hello, join, line_of, share, type_of, update_of }

// ## Starting a node

pub const node_settings: List<Str> = [
  "--listen", "127.0.0.1:8090", "--keeper", "heritage", "NO_TLS=1",
  "TOKENS=heritage:the-token-of-heritage,trade:the-token-of-trade,tax:the-token-of-tax",
]

pub const small_quota: List<Str> = ["--log-quota", "1"]  // This is 1,000 kilobytes.

// Starts a node with no registers, and with these settings as well as the usual ones.
pub fn with_node(settings: [Str] = [], scene: fn()) {
  scenarios.run(main.main, settings: node_settings + settings, scene)
}

pub const usual_rows: List<Row> = [
  samples.row("m1", "pikk-1"),
  samples.row("m2", "pikk-1"),
  samples.row("m3", "lai-2"),
  samples.row("m4", "vene-3"),
]

// These have the keys of demo/monuments.csv.
pub const buildings: List<Row> = [
  samples.row("m1", "101000001"),
  samples.row("m2", "101000001"),
  samples.row("m3", "101000002"),
  samples.row("m4", "101000003"),
]

pub fn with_monuments(
  rows: [Row] = usual_rows,
  partners: [Text] = ["trade"],
  settings: [Str] = [],
  scene: fn(),
) {
  with_node(settings, () => {
    set_up_monuments(rows, partners)
    scene()
  })
}

// Makes these rows version 1 of "monuments", and signs in its keeper on "keeper" and "trade" on
// "peer".
pub fn set_up_monuments(rows: [Row], partners: [Text] = ["trade"]) {
  sign_in("keeper", "heritage")
  expect_shared(share(partners))
  expect send("keeper", update_of(rows)) == `{"type":"updated","version":1}`
  sign_in("peer", "trade")
}

// ## Any caller

// Sends a line on the named connection, which stays open. Returns the reply, which is empty if
// there wasn't one.
pub fn send(connection: Str, line: Str) -> Text {
  write_bytes(connection, "{line}\n", 10s).bytes().utf8_lossy().trim_end()
}

// Sends lines that should get one error and close the connection, and returns the error's code.
pub fn error_for(connection: Str, lines: Str) -> Text {
  reply = write_bytes(connection, "{lines}\n", 10s)
  expect reply.is_closed()
  json.parse(reply.bytes()).at("code").text()
}

pub fn sign_in(connection: Str, name: Str) {
  welcome = json.object().put("type", "welcome").put("name", name).finish()
  expect send(connection, hello(name)) == welcome
}

// ## The keeper

pub fn expect_shared(message: Str, connection: Str = "keeper") {
  expect send(connection, message) == `{"type":"shared"}`
}

pub fn load(rows: [Row]) { expect type_of(send("keeper", update_of(rows))) == "updated" }

pub const granted = `{"type":"granted"}`

pub fn grant(partner: Str, fields: Str, connection: Str = "keeper") {
  expect send(connection, grant_to(partner, fields)) == granted
}

// Returns what each entry of the log says was disclosed, as JSON.
pub fn logged(connection: Str = "keeper") -> List<Text> {
  json.parse(send(connection, `{"type":"log"}`))
    .at("entries")
    .items()
    .map(entry => entry.at("disclosed").json())
}

// Returns how many records each of the log's pages released.
pub fn logged_pages(connection: Str = "keeper") -> List<Int> {
  logged(connection)
    .filter(entry => type_of(entry) == "records")
    .map(entry => json.parse(entry).at("rows").items().count())
}

// ## The peer

pub fn begin_join(connection: Str = "peer") {
  expect type_of(send(connection, join())) == "proposal"
}

fn ask(message: protocol.Message) -> Text { send("peer", line_of(message)) }

pub type BatchSize = Int where 1 <= it <= 30
pub type FilterRounds = Int where 1 <= it <= 3

// This and the next two go on from a proposal on "peer", and return the first page of matches.
pub fn join_by_keys(keys: [JoinKey], batch_size: BatchSize) -> Text {
  for chunk in keys.chunks(batch_size) {
    var batch = matching.Batch()
    for key in chunk { batch[key] = chunk.count(other => other == key) }
    expect type_of(ask(:keys(protocol.KeyBatch { keys: batch }))) == "confirmed"
  }

  send("peer", fetch)
}

pub fn join_by_rows(keys: [JoinKey], batch_size: BatchSize) -> Text {
  var rows = keys.map(key => protocol.PeerRow { key, record: json.encode_raw("a cafe") })
  while rows.size > batch_size {
    batch = protocol.RowBatch { rows: rows.split_off(rows.size - batch_size), more: true }
    expect type_of(ask(:rows(batch))) == "confirmed"
  }

  ask(:rows(protocol.RowBatch { rows, more: false }))
}

// With one hash, half of the keys that don't match are false positives.
pub fn join_by_filters(
  take keys: List<JoinKey>,
  batch_size: BatchSize,
  rounds: FilterRounds,
) -> Text {
  for round in 0..rounds {
    mine = bloom.Filter.holding(keys.map(key => bloom.fingerprint(key)), 1, u32(round))
    expect type_of(ask(:narrow(mine))) == "narrowed"
    theirs = filter_in(ask(:filter(protocol.AskForFilter { hashes: 1 })))
    keys.retain(key => theirs.passes(bloom.fingerprint(key)))
  }

  join_by_keys(keys, batch_size)
}
