// Signing in, and a keeper's updates. The scenes about joins are in scenes/, by subject.
import json
import tasks
import server/scenarios {
  checkpoint, count_writes_containing, power_loss, send_sigterm, set_disk_fault, start, wait,
  write_bytes,
}
import ./bloom
import ./planner
import ./samples
import ./values { JoinKey, Row }
import ./scenes/messages {
  Summary, ask_for_filter, cancel, estimate_in, fetch, filter_in, filters_off, filters_on, has_more,
  join, large_summary, line_of, matches_in, page_size, passes_everything, put_record, share,
  two_keys, type_of, update, usual_summary,
}
import ./scenes/node {
  begin_join, buildings, error_for, expect_shared, grant, join_by_filters, join_by_keys,
  join_by_rows, load, logged, logged_pages, send, sign_in, with_monuments, with_node,
}

with scenarios

// ## Signing in

test "nothing is answered without a valid token" {
  with_node(() => {
    expect error_for("a", share()) == "bad_token"
    expect error_for("b", `{"type":"hello","token":"guess"}` + "\n" + share()) == "bad_token"
    expect error_for("c", `{"type":"hello","token":""}`) == "bad_token"
    expect error_for("d", "tere") == "malformed"
    expect error_for("e", "x".repeat(2_000)) == "too_long"
  })
}

test "only a keeper can share a register" {
  with_node(() => {
    sign_in("peer", "trade")
    expect error_for("peer", share()) == "forbidden"
    sign_in("keeper", "heritage")
    expect send("keeper", share()) == `{"type":"shared"}`
  })
}

test "a shutdown doesn't wait for an idle client" {
  with_node(() => {
    sign_in("peer", "trade")
    since = checkpoint()
    send_sigterm()
    expect since.exit_codes() == [0]
    expect checkpoint().at - since.at < 1000
  })
}

// ## Updates

test "only a keeper can update a register, and only one that exists" {
  with_monuments(() => {
    expect error_for("peer", update([("m9", "uus-9")])) == "forbidden"
    expect error_for("keeper", `{"type":"update","register":"land"}`) == "no_register"
  })
}

test "updates that arrive at once each make a version of their own" {
  with_monuments(() => {
    for i in 0..3 { sign_in("keeper-{i}", "heritage") }
    replies = simulate(only: [], () => {
      tasks.map_index(3, i => send("keeper-{i}", update([("n{i}", "uus-9")])))
    })

    expect replies.map(reply => json.parse(reply).at("version").int()).sorted() == [2, 3, 4]
  })
}

// ## Joins

test "a join request gets each method's cost, and the cheapest is proposed" {
  with_monuments(() => {
    expect json.parse(send("peer", join())).at("plan").json()
      == `{"method":"keys","costs":{"keys":3033,"bloom":4515,"rows":5500},`
        + `"shared_keys":1,"filters":[{"sender":"node","hashes":2}]}`
  })
}

test "a summary with more keys than rows is refused" {
  with_monuments(() => {
    expect error_for("peer", join(Summary { ..usual_summary, rows: 2 })) == "malformed"
  })
}

test "a join by exact keys returns each record with the peer's count of its key" {
  with_monuments(() => {
    begin_join()
    expect send("peer", two_keys) == `{"type":"confirmed","keys":1,"records":2,"pairs":6}`
    expect matches_in(send("peer", fetch)) == ["pikk-1/m1 x 3", "pikk-1/m2 x 3"]
    expect logged() == [
      `{"type":"proposal","method":"keys","rows":4,"keys":3,"match_bytes":128,"sample_hits":["pikk-1"]}`,
      `{"type":"keys","keys":["pikk-1"]}`,
      `{"type":"records","rows":[{"id":"m1","key":"pikk-1"},{"id":"m2","key":"pikk-1"}]}`,
    ]
    expect error_for("peer", fetch) == "out_of_turn"
  })
}

test "a join by whole rows gives the same matches, and the peer's rows aren't kept" {
  with_monuments(() => {
    begin_join()
    rows = `{"type":"rows","rows":[{"key":"pikk-1","record":"a cafe"},`
    expect send("peer", rows + `{"key":"uus-9","record":{}}],"more":true}`)
      == `{"type":"confirmed","keys":1,"records":2,"pairs":2}`
    expect matches_in(send("peer", rows + `{"key":"pikk-1","record":"a cafe"}],"more":false}`))
      == ["pikk-1/m1 x 3", "pikk-1/m2 x 3"]

    expect count_writes_containing("licences") > 0
    expect count_writes_containing("a cafe") == 0 and count_writes_containing("uus-9") == 0
  })
}

fn nested(depth: Size) -> Text { "[".repeat(depth) + "]".repeat(depth) }

test "a record that repeats a name, or is nested too deeply, is refused and changes nothing" {
  with_monuments(() => {
    expect error_for("keeper", put_record(each(`{"b":1,"b":2}`, nested(10_001)))) == "malformed"
    expect json.parse(send("peer", join())).at("version").int() == 1
  })
}

test "a record arrives as it was stored, even after a restart" {
  record = each(
    `null`,
    `[1e400,-0.0,12345678901234567890123.10]`,
    `{"b":1,"a":{},"c":"\u00f5 õ \ud800 \n \"}"}`,
    nested(10_000),
  )

  with_monuments(() => {
    expect type_of(send("keeper", put_record(record))) == "updated"
    start([])

    sign_in("later", "trade")
    begin_join("later")
    _ = send("later", `{"type":"keys","keys":{"uus-9":1}}`)
    expect send("later", fetch)
      == `{"type":"matches","matches":[{"key":"uus-9","peer_rows":1,"id":"m9","record":`
        + record
        + `}],"more":false}`
  })
}

test "a shutdown doesn't wait for an open join, and isn't taken for a limit on it" {
  with_monuments(() => {
    begin_join()
    since = checkpoint()
    send_sigterm()
    expect since.exit_codes() == [0] and checkpoint().at - since.at < 1000

    reply = write_bytes("peer", "", 1s)
    expect reply.is_closed() and reply.bytes().is_empty()
  })
}

test "a canceled join releases nothing, and the next one starts afresh" {
  with_monuments(() => {
    begin_join()
    _ = send("peer", two_keys)
    expect send("peer", cancel) == `{"type":"canceled"}`
    begin_join()
    expect send("peer", fetch) == `{"type":"matches","matches":[],"more":false}`
  })
}

test "only a partner can join, and only a keeper can read the log" {
  with_monuments(() => {
    sign_in("stranger", "tax")
    expect error_for("stranger", join()) == "no_register"
    expect error_for("peer", `{"type":"log"}`) == "forbidden"
    expect logged().is_empty()
    expect error_for("keeper", join()) == "no_register"
  })
}

test "a peer that stops being a partner gets nothing more from a join that it began" {
  with_monuments(() => {
    begin_join()
    _ = send("peer", two_keys)
    _ = send("keeper", share([]))
    expect error_for("peer", each(fetch, two_keys)) == "no_register"
  })
}

test "a fetch that follows a refused batch gets no partial result" {
  with_monuments(() => {
    begin_join()
    _ = send("peer", two_keys)
    (batch, code) = each(
      (`{"type":"keys","keys":{"lai-2":6}}`, "too_many_rows"),
      (`{"type":"keys","keys":{"lai-2":0}}`, "malformed"),
      (`{"type":"keys","keys":{"lai-2":1,"lai-2":1}}`, "malformed"),
      (`{"type":"keys","keys":{"":1}}`, "malformed"),
    )
    expect error_for("peer", "{batch}\n{fetch}") == code
  })
}

// ## Filters

test "a false positive releases no record" {
  with_monuments(() => {
    begin_join()
    expect send("peer", passes_everything) == `{"type":"narrowed","candidates":3}`
    expect matches_in(send("peer", fetch)).is_empty()

    begin_join()
    _ = send("peer", passes_everything)
    _ = send("peer", two_keys)
    expect matches_in(send("peer", fetch)) == ["pikk-1/m1 x 3", "pikk-1/m2 x 3"]
  })
}

test "each round narrows what the earlier ones left, and is logged" {
  with_monuments(() => {
    begin_join()
    _ = send("keeper", update([], remove: ["m3"]))  // The first scan comes after this.
    mine = bloom.Filter.holding([bloom.fingerprint("lai-2"), bloom.fingerprint("uus-9")], 16, 5)
    for message in [line_of(:narrow(mine)), passes_everything] {
      expect send("peer", message) == `{"type":"narrowed","candidates":1}`
    }

    expect filter_in(send("peer", ask_for_filter)).passes(bloom.fingerprint("lai-2"))
    expect logged().last_items(2) == [
      `{"type":"narrowed","candidates":1}`,
      `{"type":"filter","candidates":1,"hashes":16,"bytes":3}`,
    ]
  })
}

test "a filter with no bits, or with a count of hashes that's out of range, is refused" {
  with_monuments(() => {
    begin_join()
    message = each(
      `{"type":"narrow","seed":1,"hashes":1,"bits":""}`,
      `{"type":"narrow","seed":1,"hashes":0,"bits":"/w=="}`,
      `{"type":"filter","hashes":17}`,
    )
    expect error_for("peer", message) == "malformed"
  })
}

// ## Turning filters off

test "with filters off, a proposal leaves them out and keeps its other numbers" {
  with_monuments(buildings, () => {
    before = json.parse(send("peer", join(large_summary)))
    expect before.at("plan").at("method").text() == "bloom"
    expect before.at("plan").at("costs").json() == `{"keys":1416500,"bloom":4568,"rows":8015000}`

    expect_shared(filters_off)
    sign_in("large", "trade")
    expect send("large", join(large_summary)).ends_with(
      `"version":1,"rows":4,"keys":3,"plan":{"method":"keys",`
        + `"costs":{"keys":1416500,"rows":8015000},"shared_keys":3,"filters":[]}}`
    )
    expect logged()[1] == `{"type":"proposal","method":"keys","rows":4,"keys":3,"sample_hits":[]}`

    sign_in("small", "trade")
    summary = Summary { rows: 4, row_bytes: 320, keys: 3, key_bytes: 27, sample: ["101000002"] }
    expect json.parse(send("small", join(summary))).at("plan").json()
      == `{"method":"rows","costs":{"keys":3042,"rows":1820},"shared_keys":2,"filters":[]}`
  })
}

test "with filters off, a filter round is refused and leaves no entry" {
  with_monuments(buildings, () => {
    expect_shared(filters_off)
    for i, message in [ask_for_filter, passes_everything] {
      sign_in("peer-{i}", "trade")
      begin_join("peer-{i}")
      expect error_for("peer-{i}", message) == "no_filters"
    }

    expect logged().map(entry => type_of(entry)) == ["proposal", "proposal"]
  })
}

test "turning filters off reaches open joins, which can still finish by keys or rows" {
  with_monuments(buildings, () => {
    for i in 0..3 {
      sign_in("peer-{i}", "trade")
      _ = send("peer-{i}", join(large_summary))
      expect send("peer-{i}", passes_everything) == `{"type":"narrowed","candidates":3}`
    }

    expect_shared(filters_off)
    expect error_for("peer-0", each(ask_for_filter, passes_everything)) == "no_filters"

    expect send("peer-1", `{"type":"keys","keys":{"101000001":2}}`)
      == `{"type":"confirmed","keys":1,"records":2,"pairs":4}`
    expect matches_in(send("peer-1", fetch)) == ["101000001/m1 x 2", "101000001/m2 x 2"]

    rows = `{"type":"rows","rows":[{"key":"101000002","record":0}],"more":false}`
    expect matches_in(send("peer-2", rows)) == ["101000002/m3 x 1"]
  })
}

test "filters stay off through a share, an update and a power cut, in that register alone" {
  with_monuments(buildings, () => {
    expect_shared(share(register: "land"))
    expect_shared(filters_off)
    expect_shared(share(["trade", "tax"]))
    load([samples.row("m5", "101000004")])
    expect_filters_from("land", "before")

    power_loss()
    start([])
    sign_in("other", "tax")
    begin_join("other")
    expect error_for("other", ask_for_filter) == "no_filters"
    expect_filters_from("land", "after")

    sign_in("later", "heritage")
    expect_shared(filters_on, "later")
    for register in ["monuments", "land"] { expect_filters_from(register, register) }
  })
}

fn expect_filters_from(register: Str, connection: Str) {
  sign_in(connection, "trade")
  _ = send(connection, join(register: register))
  expect type_of(send(connection, ask_for_filter)) == "filter"
}

test "a join that began with filters off can use them once they're on" {
  with_monuments(buildings, () => {
    expect_shared(filters_off)
    begin_join()
    expect_shared(filters_on)
    expect type_of(send("peer", ask_for_filter)) == "filter"
  })
}

test "a filter round that begins while the setting is being saved is refused" {
  with_monuments(buildings, () => {
    begin_join()
    set_disk_fault(:slow(2s))
    _ = write_bytes("keeper", "{filters_off}\n", 0s)
    wait(1s)
    expect error_for("peer", each(ask_for_filter, passes_everything)) == "no_filters"
  })
}

test "if filter rounds race with turning filters off, the log has just those that were answered" {
  with_monuments(buildings, () => {
    sign_in("other", "trade")
    for connection in ["peer", "other"] { begin_join(connection) }
    (filter, narrowed, _) = simulate(only: [], () => {
      tasks.all(
        () => send("peer", ask_for_filter),
        () => send("other", passes_everything),
        () => send("keeper", filters_off),
      )
    })

    entries = logged().map(entry => type_of(entry))
    for (reply, kind) in [(filter, "filter"), (narrowed, "narrowed")] {
      if entries.has(kind) {
        expect type_of(reply) == kind
      } else {
        expect json.parse(reply).at("code").text() == "no_filters"
      }
    }
  })
}

test "whatever fails, filters stay off once the keeper has been told that they are" {
  with_monuments(buildings, () => {
    reply = simulate(() => send("keeper", filters_off))
    power_loss()
    start([])

    sign_in("later", "trade")
    begin_join("later")
    if reply == `{"type":"shared"}` { expect error_for("later", ask_for_filter) == "no_filters" }
  })
}

test "a removed partner isn't told that filters are off" {
  with_monuments(buildings, () => {
    begin_join()
    expect_shared(share([], filters: "false"))
    expect error_for("peer", each(ask_for_filter, passes_everything)) == "no_register"
  })
}

test "a share whose setting isn't true or false changes nothing" {
  with_monuments(buildings, () => {
    message = share([], filters: each(`"off"`, "0", "null"))
    expect error_for("keeper", message) == "malformed"
    expect_filters_from("monuments", "later")
  })
}

// ## The size of the result

fn building_key(number: Int) -> JoinKey {
  JoinKey.of("{100_000_000 + number}") else panic("it's short")
}

fn dwellings(id_prefix: Str) -> List<Row> {
  List.filled_by(10_000, i => {
    record = json.object()
      .put("name", "Elamu {i.zero_pad(4)}")
      .put("status", if i % 2 == 0 { "protected" } else { "cancelled" })
      .put("owner", "48001010000")
      .finish()
    samples.row_holding("{id_prefix}{i.zero_pad(4)}", building_key(i), record)
  })
}

const licensed: List<JoinKey> = List.filled_by(4_000, i => building_key(8_000 + i))

const licensed_summary: Summary = Summary {
  rows: 4_000,
  row_bytes: 240_000,
  keys: 4_000,
  key_bytes: 36_000,
  sample: List.filled_by(800, i => licensed[5 * i]),
}

const plan_for_licensed = `{"method":"bloom","costs":{"keys":59000,"bloom":41750,"rows":241500},`
  + `"shared_keys":2000,"filters":[{"sender":"peer","hashes":2},{"sender":"node","hashes":4}]}`

test "a proposal estimates the bytes of the matches that every method then gets" {
  with_monuments(dwellings("m"), () => {
    for method in planner.Method.all {
      expect send("peer", join(licensed_summary)).ends_with(
        `"rows":10000,"keys":10000,"match_bytes":240000,"plan":` + plan_for_licensed + "}"
      )
      first = match method {
        :keys => join_by_keys(licensed, 30)
        :bloom => join_by_filters(licensed, 30, 1)
        :rows => join_by_rows(licensed, 30)
      }

      second = send("peer", fetch)
      expect not has_more(second)
      for page in [first, second] {
        expect json.parse(page).at("matches").items().map(found => found.json().size)
          == List.filled(page_size, 120)
      }
    }
  })
}

test "the estimate allows for the join's fields and conditions, and the plan doesn't" {
  with_monuments(dwellings("m"), () => {
    protected = `{"status":["protected"]}`
    for (request, bytes) in [
      (join(licensed_summary, fields: `["name"]`), 154_000),
      (join(licensed_summary, fields: "[]"), 116_000),
      (join(licensed_summary, conditions: protected), 120_000),
      (join(licensed_summary, fields: `["name"]`, conditions: protected), 77_000),
    ] {
      proposal = send("peer", request)
      expect estimate_in(proposal) == bytes
      expect json.parse(proposal).at("plan").json() == plan_for_licensed
      _ = send("peer", cancel)
    }

    grant("trade", `["name"]`)
    expect estimate_in(send("peer", join(licensed_summary))) == 154_000
  })
}

test "the estimate allows for keys that have several rows" {
  with_monuments(dwellings("m"), () => {
    for id_prefix in ["n", "o"] { load(dwellings(id_prefix)) }
    expect_shared(filters_off)
    proposal = json.parse(send("peer", join(licensed_summary)))
    expect proposal.at("plan").at("method").text() == "keys"
    expect proposal.at("plan").at("shared_keys").int() == 2_000
    expect proposal.at("match_bytes").int() == 720_000
  })
}

test "the estimate is 0 if either side has no rows" {
  with_monuments(dwellings("m"), () => {
    nothing = Summary { rows: 0, row_bytes: 0, keys: 0, key_bytes: 0 }
    expect estimate_in(send("peer", join(nothing))) == 0
    _ = send("peer", cancel)

    expect_shared(share(register: "land"))
    expect estimate_in(send("peer", join(licensed_summary, register: "land"))) == 0
    expect logged().map(entry => estimate_in(entry)) == [0, 0]
  })
}

test "if the sample has no hit, neither the proposal nor its entry has an estimate" {
  with_monuments(() => {
    summary = each(large_summary, Summary { ..large_summary, sample: ["uus-9"] })
    proposal = send("peer", join(summary))
    expect json.parse(proposal).at("plan").at("shared_keys").int() == 3
    expect not proposal.contains("match_bytes") and not logged()[0].contains("match_bytes")
  })
}

test "the log has the estimate of a canceled join, even after a restart" {
  with_monuments(dwellings("m"), () => {
    expect estimate_in(send("peer", join(licensed_summary))) == 240_000
    _ = send("peer", cancel)
    start([])

    sign_in("auditor", "heritage")
    entries = logged("auditor")
    expect entries.map(entry => type_of(entry)) == ["proposal"]
    expect estimate_in(entries[0]) == 240_000
  })
}

// ## Versions

test "every round sees the version that the request began with" {
  with_monuments(() => {
    begin_join()
    _ = send("keeper", update([("m5", "uus-9")], remove: ["m1"]))
    expect send("peer", two_keys) == `{"type":"confirmed","keys":1,"records":2,"pairs":6}`
    _ = send("keeper", update([("m2", "lai-2")]))
    expect matches_in(send("peer", fetch)) == ["pikk-1/m1 x 3", "pikk-1/m2 x 3"]

    expect json.parse(send("peer", join())).at("version").int() == 3
    _ = send("peer", two_keys)
    expect matches_in(send("peer", fetch)) == ["uus-9/m5 x 1"]
  })
}

test "joins that race with an update each get the whole of the version that they were told" {
  with_monuments(() => {
    for i in 0..2 { sign_in("peer-{i}", "trade") }
    simulate(only: [], () => {
      _ = tasks.all(
        () => send("keeper", update([("m5", "uus-9")], remove: ["m1"])),
        () => tasks.map_index(2, i => {
          version = json.parse(send("peer-{i}", join())).at("version").int()
          _ = send("peer-{i}", two_keys)
          found = matches_in(send("peer-{i}", fetch)).join(", ")
          expect found
            == if version == 1 {
              "pikk-1/m1 x 3, pikk-1/m2 x 3"
            } else {
              "pikk-1/m2 x 3, uus-9/m5 x 1"
            }
        }),
      )
    })

    expect logged().size == 6
  })
}

// ## Between two pages

// A key with 1,002 rows, the first of which is "p0000". Its last two are on the second page.
const long_key = `{"type":"keys","keys":{"pikk-1":3,"aia-5":2}}`

const second_page: List<Text> = [
  "aia-5/p1000 x 2", "aia-5/p1001 x 2", "pikk-1/m1 x 3", "pikk-1/m2 x 3",
]

// Takes a join on "peer" as far as the first of its two pages.
fn after_first_page(scene: fn()) {
  with_monuments(() => {
    load(List.filled_by(page_size + 2, i => samples.row("p{i.zero_pad(4)}", "aia-5")))
    begin_join()
    expect send("peer", long_key) == `{"type":"confirmed","keys":2,"records":1004,"pairs":2010}`

    page = send("peer", fetch)
    expect matches_in(page) == List.filled_by(page_size, i => "aia-5/p{i.zero_pad(4)} x 2")
    expect has_more(page)
    scene()
  })
}

test "an update between two pages changes neither of them" {
  after_first_page(() => {
    // This removes the row that the first page ended on, and adds, moves and edits later ones.
    _ = send("keeper", update([("p1000a", "aia-5"), ("m1", "lai-2")], remove: ["p0999", "p1001"]))
    load([Row { id: "m2", key: "pikk-1", record: json.encode_raw("edited") }])

    page = send("peer", fetch)
    expect matches_in(page) == second_page and not has_more(page)
    expect logged_pages() == [page_size, 4]
    entries = json.parse(send("keeper", `{"type":"log"}`)).at("entries").items()
    expect entries.map(entry => entry.at("request").at("version").int()) == [2, 2, 2, 2]
  })
}

test "a partner that's removed between two pages doesn't get the second" {
  after_first_page(() => {
    _ = send("keeper", share(["tax"]))
    expect error_for("peer", fetch) == "no_register"
    expect logged_pages() == [page_size]
  })
}

test "a grant that's made between two pages stops the second" {
  after_first_page(() => {
    grant("trade", `["name","status"]`)
    expect error_for("peer", fetch) == "no_field"
    expect logged_pages() == [page_size]
  })
}

test "a cancel between two pages releases no more, and the next join starts afresh" {
  after_first_page(() => {
    expect send("peer", cancel) == `{"type":"canceled"}`
    expect logged_pages() == [page_size]

    begin_join()
    _ = send("peer", two_keys)
    expect matches_in(send("peer", fetch)) == ["pikk-1/m1 x 3", "pikk-1/m2 x 3"]
  })
}

test "between two pages, anything but a fetch or a cancel ends the join" {
  after_first_page(() => {
    message = each(
      `{"type":"keys","keys":{"lai-2":1}}`,
      `{"type":"rows","rows":[{"key":"lai-2","record":0}],"more":false}`,
      passes_everything,
      ask_for_filter,
      join(),
    )
    expect error_for("peer", "{message}\n{fetch}") == "out_of_turn"
    expect logged().size == 3
  })
}

test "between two pages, a filter round is out of turn even with filters off" {
  after_first_page(() => {
    expect_shared(filters_off)
    expect error_for("peer", each(ask_for_filter, passes_everything)) == "out_of_turn"
  })
}

test "a second page that can't be logged isn't sent" {
  after_first_page(() => {
    set_disk_fault(each(scenarios.DiskFault.full, :error))
    expect error_for("peer", fetch) == "unavailable"
  })
}

test "a join can't be kept past half an hour by holding back a fetch" {
  with_monuments(() => {
    load(List.filled_by(page_size + 2, i => samples.row("p{i.zero_pad(4)}", "aia-5")))
    begin_join()
    for _ in 0..7 {
      wait(4m, jumps: 2)
      _ = send("peer", passes_everything)
    }

    _ = send("peer", long_key)
    expect has_more(send("peer", fetch))
    wait(4m, jumps: 2)
    expect error_for("peer", fetch) == "expired"
  })
}

test "if a fetch races with the partner's removal, the log has the page just if it was sent" {
  after_first_page(() => {
    (page, _) = simulate(only: [], () => {
      tasks.all(() => send("peer", fetch), () => send("keeper", share([])))
    })

    if type_of(page) == "matches" {
      expect matches_in(page) == second_page and logged_pages() == [page_size, 4]
    } else {
      expect json.parse(page).at("code").text() == "no_register" and logged_pages() == [page_size]
    }
  })
}

// ## The disclosure log

test "an entry says who was told, why, and about which version" {
  with_monuments(() => {
    id = json.parse(send("peer", join())).at("request").text()
    _ = send("peer", two_keys)
    excerpt = json.parse(send("keeper", `{"type":"log","after":1}`))
    expect excerpt.at("next").int() == 2 and excerpt.at("entries").items().count() == 1
    expect excerpt.at("entries").item(0).at("request").json()
      == json.object()
        .put("id", id)
        .put("peer", "trade")
        .put("purpose", "licences")
        .put("register", "monuments")
        .put("version", 1)
        .finish()
  })
}

test "what can't be logged isn't sent" {
  with_monuments(() => {
    begin_join()
    _ = send("peer", two_keys)
    set_disk_fault(:full)
    expect error_for("peer", fetch) == "unavailable"
  })
}

test "an update that a full disk refused is never seen, and the node carries on once there's room" {
  with_monuments(() => {
    set_disk_fault(:full)
    expect error_for("keeper", update([("m5", "uus-9")], remove: ["m1"])) == "unavailable"
    set_disk_fault(:ok)
    wait(1m)

    expect json.parse(send("peer", join())).at("version").int() == 1
    _ = send("peer", two_keys)
    expect matches_in(send("peer", fetch)) == ["pikk-1/m1 x 3", "pikk-1/m2 x 3"]
  })
}

test "whatever fails, what a peer received is in the log, and a confirmed update is kept" {
  with_monuments(() => {
    begin_join()
    _ = send("peer", two_keys)
    (page, updated) = simulate(() => {
      (send("peer", fetch), send("keeper", update([("m5", "uus-9")], remove: ["m1", "m2"])))
    })

    power_loss()
    start([])
    sign_in("auditor", "heritage")
    if page.contains("record of") { expect logged("auditor").last()?.contains(`"m2"`) == true }

    sign_in("later", "trade")
    proposal = json.parse(send("later", join()))
    found = (proposal.at("version").int(), proposal.at("rows").int())
    expect found == (2, 3) or (found == (1, 4) and not updated.contains("updated"))
  })
}
