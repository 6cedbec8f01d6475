// Releasing less: a join's fields, a keeper's grants and a join's conditions.
import json
import tasks
import server/scenarios {
  count_writes_containing, power_loss, set_disk_fault, start, wait, write_bytes,
}
import ../samples
import ../values { JoinKey, Row }
import ./messages {
  Summary, ask_for_filter, batch_of, fetch, grant_to, has_more, hello, join, licences_summary,
  page_size, passes_everything, put_record, records_in, share, type_of,
}
import ./node {
  buildings, error_for, expect_shared, grant, granted, join_by_keys, join_by_rows, load, logged,
  logged_pages, send, sign_in, with_monuments,
}

with scenarios

// ## Fields

const listed_rows: List<(Str, Str, Str)> = [
  ("m1", "101", `{"name":"Elamu","status":"protected","owner":"48001010000","area":1.50}`),
  ("m2", "101", `{"status":"delisted","name":"Portaal"}`),
  ("m3", "102", `{"name":"Ait","status":"delisted","area":1.5}`),
  ("m4", "103", `{"st\u0061tus":"p\u0065nding","owner":{"name":"Mari"}}`),
  ("m5", "103", `"Veetorn"`),
]

const whole_listing: List<Text> = listed_rows.map(((id, _, record)) => "{id} {record}")

const names_alone: List<Text> = [
  `m1 {"name":"Elamu"}`,
  `m2 {"name":"Portaal"}`,
  `m3 {"name":"Ait"}`,
  `m4 {}`,
  `m5 {}`,
]

const four_keys = `{"type":"keys","keys":{"101":2,"102":1,"103":1,"109":1}}`

// Like `with_monuments`, with `listed_rows`, and with "tax" as a second partner on "other".
fn with_listing(scene: fn()) {
  rows = listed_rows.map(((id, key, record)) => samples.row_holding(id, key, record))
  with_monuments(rows, partners: ["trade", "tax"], () => {
    sign_in("other", "tax")
    scene()
  })
}

// This describes `four_keys`.
const listing_summary: Summary = Summary {
  rows: 5,
  row_bytes: 400,
  keys: 4,
  key_bytes: 12,
  sample: ["102"],
}

// Runs a whole join for `four_keys`.
fn records_for(connection: Str, fields: Str? = none, conditions: Str? = none) -> List<Text> {
  expect type_of(send(connection, join(listing_summary, fields, conditions))) == "proposal"
  expect type_of(send(connection, four_keys)) == "confirmed"
  records_in(send(connection, fetch))
}

// Returns the JSON of the `fields` in a reply or an entry.
fn fields_in(text: Str) -> Text? { json.parse(text).root().get("fields")?.json() }

test "a join gets just the fields that it asks for, or whole records if it doesn't ask" {
  with_listing(() => {
    expect records_for("peer", fields: `["name"]`) == names_alone
    expect records_for("peer", fields: `[]`) == [`m1 {}`, `m2 {}`, `m3 {}`, `m4 {}`, `m5 {}`]
    expect records_for("peer") == whole_listing
    expect logged().map(entry => fields_in(entry) else "-")
      == [`["name"]`, "-", `["name"]`, "[]", "-", "[]", "-", "-", "-"]
  })
}

test "a proposal lists the fields in the order given, unless records are whole" {
  with_listing(() => {
    expect fields_in(send("peer", join(listing_summary, fields: `["status","area","name"]`)))
      == `["status","area","name"]`
    expect fields_in(send("other", join(listing_summary))) is none
  })
}

// Returns a JSON list of this many distinct strings of this size.
fn names(count: Size, size: Size) -> Text {
  json.encode(List.filled_by(count, i => i.zero_pad(size)))
}

test "a list of fields has up to 64 distinct names, of 1 to 256 bytes" {
  fields = each(
    `["name","name"]`,
    `["name","n\u0061me"]`,
    "null",
    `"all"`,
    `[""]`,
    "[1]",
    names(65, 2),
    names(1, 257),
  )

  with_listing(() => {
    expect error_for("peer", join(listing_summary, fields: fields)) == "malformed"
    expect fields_in(send("other", join(listing_summary, fields: names(64, 256)))) == names(64, 256)
  })
}

test "pages are cut by the size of the records as they're sent" {
  long_owner = `{"name":"Ait","owner":"` + "x".repeat(65_000) + `"}`
  spaced_name = `{"name":[` + " ".repeat(65_000) + "]}"
  (fields, record, count): (Str?, Text, Int) = each(
    (none, long_owner, 17),
    (`["owner"]`, long_owner, 17),
    (`["name"]`, long_owner, 20),
    (`["name"]`, spaced_name, 20),
    (none, spaced_name, 20),
  )

  with_listing(() => {
    for i in 0..20 { _ = send("keeper", put_record(record, id: "p{i}")) }
    _ = send("peer", join(listing_summary, fields))
    _ = send("peer", `{"type":"keys","keys":{"uus-9":1}}`)
    expect records_in(send("peer", fetch)).size == count
  })
}

// ## Grants

const name_and_status = `["name","status"]`

// Returns the code of the error that "trade" gets for a join, on a new connection with this name.
fn refusal_of_join(connection: Str, fields: Str) -> Text {
  sign_in(connection, "trade")
  error_for(connection, join(listing_summary, fields))
}

test "a join that asks for no fields gets those that its own partner is granted" {
  with_listing(() => {
    grant("trade", name_and_status)
    expect fields_in(send("peer", join(listing_summary))) == name_and_status
    expect send("peer", four_keys) == `{"type":"confirmed","keys":3,"records":5,"pairs":7}`
    expect records_in(send("peer", fetch)) == [
      `m1 {"name":"Elamu","status":"protected"}`,
      `m2 {"status":"delisted","name":"Portaal"}`,
      `m3 {"name":"Ait","status":"delisted"}`,
      `m4 {"st\u0061tus":"p\u0065nding"}`,
      `m5 {}`,
    ]

    expect records_for("other") == whole_listing
    expect logged().map(entry => fields_in(entry) else "-")
      == [name_and_status, "-", name_and_status, "-", "-", "-"]
    expect records_for("peer", fields: `[]`) == [`m1 {}`, `m2 {}`, `m3 {}`, `m4 {}`, `m5 {}`]

    expect_shared(share(register: "land"))
    expect fields_in(send("peer", join(register: "land"))) is none
  })
}

test "a join that names an ungranted field is refused, and leaves no entry" {
  with_listing(() => {
    grant("trade", each(name_and_status, "[]"))
    request = each(
      join(listing_summary, fields: `["owner"]`),
      join(listing_summary, fields: `["nosuch"]`),
      join(listing_summary, fields: `["name","owner"]`),
      join(listing_summary, conditions: `{"owner":["48001010000"]}`),
      join(listing_summary, fields: "[]", conditions: `{"nosuch":[1]}`),
    )
    expect error_for("peer", request) == "no_field"
    expect logged().is_empty()
  })
}

test "a grant makes no partner and no version, and stays until it's lifted" {
  owner = `["owner"]`
  with_listing(() => {
    grant("trade", name_and_status)
    expect_shared(share([]))
    expect refusal_of_join("removed", fields: owner) == "no_register"
    grant("tax", name_and_status)
    expect error_for("other", join(listing_summary)) == "no_register"

    expect_shared(share())
    start([])
    expect refusal_of_join("restored", fields: owner) == "no_field"

    sign_in("later keeper", "heritage")
    grant("trade", `"all"`, "later keeper")
    sign_in("later", "trade")
    expect records_for("later") == whole_listing
    expect json.parse(send("later", join(listing_summary, fields: owner))).at("version").int() == 1
  })
}

test "a caller that loses its token can't be given a grant, but stays a partner and keeps its own" {
  with_monuments(buildings, () => {
    grant("trade", `["name"]`)
    start(["TOKENS=heritage:the-token-of-heritage"])
    expect error_for("without a token", hello("trade")) == "bad_token"
    for i in 0..2 { sign_in("keeper-{i}", "heritage") }
    expect error_for("keeper-0", grant_to("trade", `"all"`)) == "no_caller"
    expect_shared(share(["trade"]), "keeper-1")

    start(["TOKENS=heritage:the-token-of-heritage,trade:the-token-of-trade"])
    sign_in("later", "trade")
    expect fields_in(send("later", join(licences_summary, purpose: "licence review"))) == `["name"]`
  })
}

test "a grant needs a keeper, a register, a caller and its fields, and otherwise changes nothing" {
  (connection, message, code) = each(
    ("other", grant_to("trade", "[]"), "forbidden"),
    ("keeper", grant_to("trdae", "[]"), "no_caller"),
    ("keeper", grant_to("trdae", `"all"`), "no_caller"),
    ("keeper", grant_to("trdae".repeat(10_000), "[]"), "no_caller"),
    ("keeper", grant_to("trade", "[]", register: "nosuch"), "no_register"),
    ("keeper", grant_to("trdae", "[]", register: "nosuch"), "no_register"),
    ("keeper", `{"type":"grant","register":"monuments","partner":"trade"}`, "malformed"),
    ("keeper", grant_to("trade", "null"), "malformed"),
    ("keeper", grant_to("trade", `"name"`), "malformed"),
    ("keeper", grant_to("trade", `["name","name"]`), "malformed"),
    ("keeper", grant_to("trade", names(65, 2)), "malformed"),
  )

  with_listing(() => {
    expect error_for(connection, message) == code
    expect records_for("peer") == whole_listing
    expect count_writes_containing("trdae") == 0
  })
}

test "an open join is refused at its next round unless the grant covers it" {
  round = each(
    four_keys,
    fetch,
    ask_for_filter,
    passes_everything,
    `{"type":"rows","rows":[],"more":false}`,
  )
  with_listing(() => {
    _ = send("peer", join(listing_summary, fields: each(none, some(`["name","nosuch"]`))))
    grant("trade", `["name","status","owner","area"]`)
    expect error_for("peer", round) == "no_field"
    expect logged().size == 1
  })
}

test "a wider grant leaves an open join unchanged" {
  with_listing(() => {
    grant("trade", `["name"]`)
    _ = send("peer", join(listing_summary))
    grant("trade", each(name_and_status, `"all"`))
    _ = send("peer", four_keys)
    expect records_in(send("peer", fetch)) == names_alone
  })
}

test "no_register comes before no_field, and that before no_filters" {
  (partners, code): (List<Text>, Str) = each((["trade"], "no_field"), ([], "no_register"))
  with_listing(() => {
    _ = send("peer", join(listing_summary))
    grant("trade", name_and_status)
    expect_shared(share(partners, filters: "false"))
    expect error_for("peer", each(ask_for_filter, passes_everything)) == code
  })
}

test "a fetch that begins while a narrower grant is being saved is refused" {
  with_listing(() => {
    _ = send("peer", join(listing_summary))
    set_disk_fault(:slow(2s))
    _ = write_bytes("keeper", "{grant_to("trade", name_and_status)}\n", 0s)
    wait(1s)
    expect error_for("peer", fetch) == "no_field"
  })
}

test "if a fetch races with a narrower grant, the log has the page just if it was sent" {
  with_listing(() => {
    _ = send("peer", join(listing_summary))
    _ = send("peer", four_keys)
    (page, _) = simulate(only: [], () => {
      tasks.all(() => send("peer", fetch), () => grant("trade", name_and_status))
    })

    if logged_pages().is_empty() {
      expect json.parse(page).at("code").text() == "no_field"
    } else {
      expect records_in(page) == whole_listing and fields_in(logged()[2]) is none
    }
  })
}

test "whatever fails, a grant is kept once the keeper has been told that it is" {
  with_listing(() => {
    reply = simulate(() => send("keeper", grant_to("trade", name_and_status)))
    power_loss()
    start([])
    if reply == granted {
      expect refusal_of_join("later", fields: `["owner"]`) == "no_field"
    }
  })
}

// ## Conditions

const still_protected = `{"status":["protected","pending"]}`

const protected_names: Text = join(listing_summary, fields: `["name"]`, conditions: still_protected)

test "conditions limit the matches by every method, and not the proposal or the filters" {
  page =
    `{"type":"matches","matches":[{"key":"101","peer_rows":2,"id":"m1","record":{"name":"Elamu"}},`
      + `{"key":"103","peer_rows":1,"id":"m4","record":{}}],"more":false}`

  with_listing(() => {
    grant("trade", name_and_status)
    plan = json.parse(send("other", join(listing_summary))).at("plan").json()
    expect send("peer", protected_names).ends_with(
      `"version":1,"rows":5,"keys":3,"match_bytes":0,"plan":` + plan + `,"fields":["name"]}`
    )
    expect send("peer", `{"type":"narrow","seed":7,"hashes":1,"bits":"/w=="}`)
      == `{"type":"narrowed","candidates":3}`
    expect send("peer", four_keys) == `{"type":"confirmed","keys":2,"records":2,"pairs":3}`
    expect send("peer", fetch) == page
    expect logged()[1..] == [
      `{"type":"proposal","method":"rows","rows":5,"keys":3,"match_bytes":0,"sample_hits":["102"],`
        + `"fields":["name"],"where":`
        + still_protected
        + "}",
      `{"type":"narrowed","candidates":3}`,
      `{"type":"keys","keys":["101","103"]}`,
      `{"type":"records","rows":[{"id":"m1","key":"101"},{"id":"m4","key":"103"}],"fields":["name"]}`,
    ]

    keys: List<JoinKey> = ["101", "101", "102", "103", "109"]
    _ = send("peer", protected_names)
    expect join_by_keys(keys, 5) == page
    _ = send("peer", protected_names)
    expect join_by_rows(keys, 5) == page
  })
}

test "a row matches if each field in the conditions has one of its values" {
  with_listing(() => {
    expect records_for("other", conditions: `{"area":[1.50]}`) == [whole_listing[0]]
    expect records_for("other", fields: `["area"]`, conditions: `{"area":[1.50]}`)
      == [`m1 {"area":1.50}`]
    expect records_for("other", conditions: `{"area":[1.50,1.5],"status":["delisted"]}`)
      == [whole_listing[2]]
    expect records_for("other", conditions: `{}`) == whole_listing
    for conditions in [`{"area":["1.50"]}`, `{"area":[null]}`, `{"name":["Mari"]}`] {
      expect records_for("other", conditions: conditions).is_empty()
    }
  })
}

// Returns conditions on this many fields with the longest names, each with these values.
fn conditions_on(count: Size, values: Str) -> Text {
  "\{" + List.filled_by(count, i => "{json.quote(i.zero_pad(256))}:{values}").join(",") + "}"
}

test "conditions have up to 16 fields, each with 1 to 100 plain values of up to 256 bytes" {
  conditions = each(
    "null",
    "[]",
    `{"status":[]}`,
    `{"status":null}`,
    `{"status":"protected"}`,
    `{"status":[["protected"]]}`,
    `{"status":[{}]}`,
    `{"status":["\ud800"]}`,
    `{"":[1]}`,
    `{"a":[1],"\u0061":[2]}`,
    `{"` + "õ".repeat(129) + `":[1]}`,
    conditions_on(17, "[1]"),
    conditions_on(1, names(101, 3)),
    conditions_on(1, names(1, 257)),
    conditions_on(1, "[{"1".repeat(257)}]"),
  )

  with_listing(() => {
    expect error_for("peer", join(listing_summary, conditions: conditions)) == "malformed"
  })
}

test "the log has a join's conditions, even after a restart" {
  conditions = each(
    "\{}",
    `{"b":[1.50,"1.50",null,true,"",1e400,1.50],"a":[false]}`,
    conditions_on(16, names(100, 256)),
    conditions_on(1, "[{"1".repeat(256)}]"),
    conditions_on(1, "[{json.quote("\u{1}".repeat(256))}]"),
  )

  with_listing(() => {
    expect type_of(send("peer", join(listing_summary, conditions: conditions))) == "proposal"
    start([])
    sign_in("auditor", "heritage")
    expect json.parse(logged("auditor")[0]).at("where").json() == conditions
  })
}

fn alternating(pairs: Size, even: Str, odd: Str) -> List<Row> {
  List.filled_by(
    2 * pairs,
    i => samples.row_holding("p{i.zero_pad(4)}", "109", if i % 2 == 0 { even } else { odd }),
  )
}

test "conditions are tested on the version that the join began with, on every page" {
  (pending, delisted) = (`{"status":"pending"}`, `{"status":"delisted"}`)
  count = page_size + each(0, 1)
  with_listing(() => {
    load(alternating(count, pending, delisted))
    _ = send("peer", protected_names)
    load(alternating(count, delisted, pending))
    expect json.parse(send("peer", batch_of(["109"]))).at("records").int() == count

    first = send("peer", fetch)
    expect has_more(first) == (count > page_size)
    rest = if has_more(first) { records_in(send("peer", fetch)) } else { [] }
    expect records_in(first) + rest == List.filled_by(count, i => "p{(2 * i).zero_pad(4)} \{}")
  })
}

test "a new grant stops just the open joins whose fields or conditions it doesn't cover" {
  joins = [
    ("trade", join(listing_summary, fields: `["name"]`)),
    ("trade", protected_names),
    ("trade", join(listing_summary)),
    ("tax", join(listing_summary)),
  ]

  with_listing(() => {
    grant("trade", name_and_status)
    for i, (partner, request) in joins {
      sign_in("peer-{i}", partner)
      _ = send("peer-{i}", request)
      expect type_of(send("peer-{i}", four_keys)) == "confirmed"
    }

    for partner in ["trade", "tax"] { grant(partner, `["name","area"]`) }
    expect records_in(send("peer-0", fetch)) == names_alone
    for i in 1..4 { expect error_for("peer-{i}", fetch) == "no_field" }
  })
}
