// Compares a join's replies with a plain join, or with those of a node that holds other secrets.
import json
import server/scenarios
import ../bloom
import ../main
import ../matching
import ../planner
import ../protocol
import ../samples
import ../values { JoinKey, Name, Row }
import ./messages {
  Summary, ask_for_filter, estimate_in, fetch, filters_off, filters_on, has_more, join, line_of,
  matches_in, page_size, passes_everything, records_in, type_of,
}
import ./node {
  BatchSize, FilterRounds, expect_shared, grant, join_by_filters, join_by_keys, join_by_rows,
  node_settings, send, set_up_monuments, sign_in, with_monuments,
}

with scenarios

// ## Every method against a plain join

type Street = u8 where it < 12  // With so few keys, both sides often repeat one.
type Streets = List<Street> where it.size <= 30
type Room = Int where 0 <= it <= 8  // how many of the drawn rows' matches fit on the first page

// Fetches the pages that follow the first, and returns the matches of them all.
fn matches_from(take page: Text) -> List<Text> {
  var found = matches_in(page)
  while has_more(page) {
    page = send("peer", fetch)
    found.append(matches_in(page))
  }

  found
}

fn expect_plain_join(
  ours: [Street],
  theirs: [Street],
  batch_size: BatchSize,
  rounds: FilterRounds,
  filler: Size = 0,  // how many more matches to put before those of the streets
) {
  var put = List.filled_by(filler, i => samples.row("f{i.zero_pad(4)}", "aia-5"))
  var expected = put.map(row => "aia-5/{row.id} x 1")
  for id, street in ours {
    put.push(samples.row("m{id.zero_pad(2)}", "tänav-{street}"))
    repeats = theirs.count(other => other == street)
    if repeats > 0 {
      expected.push("tänav-{street}/m{id.zero_pad(2)} x {repeats}")
    }
  }

  var keys = theirs.map(street => JoinKey.of("tänav-{street}") else panic("it's short"))
  if filler > 0 { keys.push("aia-5") }
  distinct = Set.of(keys).size
  summary = Summary { rows: keys.size, row_bytes: 900, keys: distinct, key_bytes: 8 * distinct }

  with_monuments(put, () => {
    joins: List<(Str, planner.Method)> = [
      (filters_on, :keys),
      (filters_on, :bloom),
      (filters_on, :rows),
      (filters_off, :keys),
      (filters_off, :rows),
    ]

    for (setting, method) in joins {
      expect_shared(setting)
      _ = send("peer", join(summary))
      page = match method {
        :keys => join_by_keys(keys, batch_size)
        :bloom => join_by_filters(keys, batch_size, rounds)
        :rows => join_by_rows(keys, batch_size)
      }

      expect matches_from(page) == expected.sorted()
    }
  })
}

test "every method agrees with a plain join when keys repeat, or a side is empty" {
  sides: List<Streets> = [[], [3, 1, 3, 10, 3, 5, 6, 7], [10, 3, 2, 3, 1, 4, 8, 10]]
  expect_plain_join(sides[each(0, 1)], sides[each(0, 2)], 3, 2)
}

test "every method agrees with a plain join on any rows" (
  ours: Streets,
  theirs: Streets,
  batch_size: BatchSize,
  rounds: FilterRounds,
) {
  expect_plain_join(ours, theirs, batch_size, rounds)
}

test "every method agrees with a plain join, wherever a page ends" {
  ours: Streets = [3, 1, 3, 10, 3, 5]
  expect_plain_join(ours, [10, 3, 2, 3, 1], 3, 2, filler: page_size - each(0..=6))
}

test "every method agrees with a plain join on any rows that run onto a second page" (
  ours: Streets,
  theirs: Streets,
  batch_size: BatchSize,
  rounds: FilterRounds,
  room: Room,
) {
  set_time_limit(120s)
  expect_plain_join(ours, theirs, batch_size, rounds, filler: page_size - room)
}

// ## What a peer can't tell

// What's hidden from "trade" in one world. Its other register has ids and keys from "monuments".
data Secrets { unmatched_record: Text, other_register: OtherName?, other_rows: Streets }

type OtherName = monument | monuments_2  // The store keeps these on either side of "monuments".

// With this, both worlds give their requests the same ids and their filters the same seeds.
shared type NoChance {}

NoChance is Random {
  fn below(self, n: Int) -> Int { max(n, 0) / 2 }
  fn bytes(self, n: Int) -> List<u8> { List.filled(n, u8(7)) }
}

fn main_without_chance() -> u8 {
  with Random = NoChance {} { main.main() }
}

fn street_rows(streets: [Street]) -> List<Row> {
  List.filled_by(streets.size, i => samples.row("m{i}", "tänav-{streets[i]}"))
}

fn add_other_register(register: Name, streets: [Street]) {
  for message in [
    protocol.Message.share(protocol.Share { register, partners: ["tax"] }),
    :update(protocol.Update { register, put: street_rows(streets) }),
    :update(protocol.Update { register, remove: ["m0"] }),
  ] {
    expect type_of(send("keeper", line_of(message))) != "error"
  }
}

fn without_estimate(reply: Str) -> Text {
  bytes = estimate_in(reply) else return reply
  reply.replace(`"match_bytes":` + "{bytes}", `"match_bytes":null`)
}

// Returns every reply that "trade" gets, from a join by each method and from asking for the other
// registers.
fn replies_beside(secrets: Secrets, ours: [Street], theirs: [Street]) -> List<Text> {
  keys = street_rows(theirs).map(row => row.key)
  rows = keys.map(key => protocol.PeerRow { key, record: json.encode_raw("a cafe") })
  var put = street_rows(ours)
  for edit row in put {
    if not keys.has(row.key) { row.record = json.encode_raw(secrets.unmatched_record) }
  }

  // The sample and the filters cover every key, so the unmatched rows take part in those rounds.
  sample = street_rows(List.filled_by(12, i => Street(i))).map(row => row.key)
  summary = Summary { rows: 30, row_bytes: 900, keys: 12, key_bytes: 96, sample }
  all_rows = protocol.RowBatch { rows, more: false }
  batch = line_of(:keys(protocol.KeyBatch { keys: all_rows.count_keys() }))
  narrow = line_of(:narrow(bloom.Filter.holding(keys.map(key => bloom.fingerprint(key)), 1, 7)))
  ask_filter = line_of(:filter(protocol.AskForFilter { hashes: 8 }))
  methods: List<List<Text>> = [
    [join(summary), batch, fetch],
    [join(summary), ask_filter, narrow, ask_filter, batch, fetch],
    [join(summary), line_of(:rows(all_rows))],
  ]

  var replies = List<Text>()
  scenarios.run(main_without_chance, settings: node_settings, () => {
    set_up_monuments(put)
    if secrets.other_register is some(other) {
      add_other_register(Name(other.name), secrets.other_rows)
    }

    for rounds in methods {
      for round in rounds { replies.push(without_estimate(send("peer", round))) }
    }

    // That sample names the unmatched keys, so the estimate is compared for one that doesn't.
    replies.push(send("peer", join(Summary { ..summary, sample: Set.of(keys).keys() })))
    expect replies.all(reply => type_of(reply) != "error")
    for other in OtherName.all {
      sign_in(other.name, "trade")
      replies.push(send(other.name, join(register: other.name)))
    }
  })

  replies
}

fn expect_hidden(secrets: Secrets, ours: [Street], theirs: [Street]) {
  nothing = Secrets { unmatched_record: "", other_register: none, other_rows: [] }
  expect replies_beside(secrets, ours, theirs) == replies_beside(nothing, ours, theirs)
}

test "no reply depends on a large unmatched record, or on a register with the same keys" {
  secrets = Secrets {
    unmatched_record: "x".repeat(60_000),
    other_register: each(OtherName.all),
    other_rows: [3, 3, 2, 9, 1, 5, 11],
  }

  expect_hidden(secrets, [3, 1, 3, 10, 5, 5], [10, 3, 2, 3])
}

test "no reply depends on an unmatched record, or on a register that isn't shared" (
  secrets: Secrets,
  ours: Streets,
  theirs: Streets,
) {
  expect_hidden(secrets, ours, theirs)
}

// ## Any fields and conditions against a plain join

type Column = name | status | owner

// A cell's text in a record, and the same value as a condition lists it.
table Cell | stored: Str | listed: Str {
  one      | `1`         | `1`
  decimal  | `1.0`       | `1.0`
  quoted   | `"\u0031"`  | `"1"`
  null     | `null`      | `null`
}

type Plot = u8 where it < 3
type Cells = List<Cell> where 1 <= it.size <= 4
type Deeds = List<Deed> where it.size <= 30
type Plots = List<Plot> where it.size <= 5

// Without `cells`, the record isn't an object.
data Deed { plot: Plot, cells: Map<Column, Cell>? }
data Query { grant: Set<Column>?, fields: Set<Column>?, conditions: Map<Column, Cells> }

fn object_text(members: [(Column, Text)]) -> Text {
  "\{" + members.map(((column, value)) => "{json.quote(column.name)}:{value}").join(",") + "}"
}

fn column_list(columns: Set<Column>) -> Text {
  json.raw_list(columns.map(column => json.quote(column.name)))
}

fn Deed.text(self, fields: Set<Column>? = none) -> Text {
  cells = @cells else return if fields is none { `["name",1]` } else { `{}` }
  var members = List<(Column, Text)>()
  for column, cell in cells {
    if fields?.has(column) else true { members.push((column, cell.stored)) }
  }

  object_text(members)
}

fn Query.request(self, sample: [JoinKey]) -> Text {
  conditions = object_text(
    @conditions.map((column, cells) => (column, json.raw_list(cells.map(cell => "{cell.listed}"))))
  )
  fields = @fields.map(asked => column_list(asked))
  join(Summary { rows: 5, row_bytes: 400, keys: 4, key_bytes: 12, sample }, fields, conditions)
}

fn Query.allows(self, column: Column) -> Bool { @grant?.has(column) else true }

// Returns every reply to this query, from a join by keys, by filters and by rows.
fn replies_to(query: Query, deeds: [Deed], theirs: [Plot]) -> List<Text> {
  put = List.filled_by(deeds.size, i => {
    samples.row_holding(i.zero_pad(2), "{deeds[i].plot}", deeds[i].text())
  })

  rows = theirs.map(plot => protocol.PeerRow { key: "{plot}", record: json.encode_raw(0) })
  all_rows = protocol.RowBatch { rows, more: false }
  batch = line_of(:keys(protocol.KeyBatch { keys: all_rows.count_keys() }))
  methods: List<List<Text>> = [
    [batch, fetch],
    [passes_everything, ask_for_filter, batch, fetch],
    [line_of(:rows(all_rows))],
  ]

  var replies = List<Text>()
  scenarios.run(main_without_chance, settings: node_settings, () => {
    set_up_monuments(put)
    if query.grant is some(columns) { grant("trade", column_list(columns)) }

    for rounds in methods {
      proposal = send("peer", query.request(all_rows.count_keys().keys()))
      replies.push(proposal)
      if type_of(proposal) == "error" { break }
      for round in rounds { replies.push(send("peer", round)) }
    }
  })

  replies
}

fn expect_plain_selection(query: Query, deeds: [Deed], theirs: [Plot]) {
  replies = replies_to(query, deeds, theirs)
  named = query.conditions.keys() + (query.fields?.keys() else [])
  if not named.all(column => query.allows(column)) {
    expect replies.map(reply => json.parse(reply).at("code").text()) == ["no_field"]
    return
  }

  var records = List<Text>(), plots = Set<Plot>(), pairs = 0
  for plot in Set.of(theirs).keys().sorted() {
    for i, deed in deeds {
      is_met = query.conditions.all(
        (column, cells) => deed.cells?.get(column) is some(cell) and cells.has(cell)
      )
      if deed.plot != plot or not is_met { continue }
      records.push("{i.zero_pad(2)} {deed.text(query.fields else query.grant)}")
      plots.add(plot)
      pairs += theirs.count(other => other == plot)
    }
  }

  tally = matching.Tally { keys: plots.size, records: records.size, pairs }
  expect replies.filter(reply => type_of(reply) == "confirmed")
    == List.filled(2, json.encode(protocol.Reply.confirmed(tally)))
  expect replies.filter(reply => type_of(reply) == "matches").map(page => records_in(page))
    == List.filled(3, records)
}

// Compares the replies with those of a node that has none of what the peer may not see.
fn expect_ungranted_hidden(query: Query, deeds: [Deed], theirs: [Plot]) {
  var visible = copy deeds
  for edit deed in visible {
    if not theirs.has(deed.plot) { deed.cells = none }
    if edit deed.cells is some(cells) { cells.retain((column, _) => query.allows(column)) }
  }

  expect replies_to(query, deeds, theirs) == replies_to(query, visible, theirs)
}

test "with any fields and conditions, every method agrees with a plain join" (
  query: Query,
  deeds: Deeds,
  theirs: Plots,
) {
  expect_plain_selection(query, deeds, theirs)
}

test "no reply depends on an ungranted field, or on a record whose key wasn't named" (
  query: Query,
  deeds: Deeds,
  theirs: Plots,
) {
  expect_ungranted_hidden(query, deeds, theirs)
}

// Most drawn queries are refused or match little, so this one is fixed.
test "a granted condition agrees with a plain join on any rows, and shows nothing else" (
  deeds: Deeds,
) {
  query = Query {
    grant: Set.of([Column.status, :name]),
    fields: none,
    conditions: Map.of_pairs([(Column.status, [Cell.one, :quoted])]),
  }

  expect_plain_selection(query, deeds, [0, 1, 0])
  expect_ungranted_hidden(query, deeds, [0, 1, 0])
}
