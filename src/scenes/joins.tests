// A join from its request to its matches, and the version of the register that it sees.
import json
import tasks
import server/scenarios { checkpoint, count_writes_containing, send_sigterm, start, write_bytes }
import ./messages {
  Summary, cancel, fetch, hello, join, licences_summary, matches_in, put_record, share, two_keys,
  type_of, update, usual_summary,
}
import ./node { begin_join, buildings, error_for, logged, send, sign_in, with_monuments }

with scenarios

// ## Joins

test "a join request gets each method's cost, and the cheapest is proposed" {
  with_monuments(() => {
    expect json.parse(send("peer", join())).at("plan").json()
      == `{"method":"keys","costs":{"keys":3033,"bloom":4515,"rows":5500},`
        + `"shared_keys":1,"filters":[{"sender":"node","hashes":2}]}`
  })
}

test "a summary with more keys than rows is refused" {
  with_monuments(() => {
    expect error_for("peer", join(Summary { ..usual_summary, rows: 2 })) == "malformed"
  })
}

test "a bad purpose, register or member in a join, or a second hello, is refused and not logged" {
  purpose = "licence review"
  (message, code) = each(
    (join(licences_summary, purpose: " "), "malformed"),
    (join(licences_summary, purpose: "p".repeat(513)), "malformed"),
    (join(licences_summary, register: "Monuments", purpose: purpose), "malformed"),
    (`{"limit":1,` + join(licences_summary, purpose: purpose).trim_prefix(`{`), "malformed"),
    (hello("heritage"), "out_of_turn"),
  )

  with_monuments(buildings, () => {
    expect error_for("peer", message) == code
    expect logged().is_empty()
  })
}

test "a join by exact keys returns each record with the peer's count of its key" {
  with_monuments(() => {
    begin_join()
    expect send("peer", two_keys) == `{"type":"confirmed","keys":1,"records":2,"pairs":6}`
    expect matches_in(send("peer", fetch)) == ["pikk-1/m1 x 3", "pikk-1/m2 x 3"]
    expect logged() == [
      `{"type":"proposal","method":"keys","rows":4,"keys":3,"match_bytes":128,"sample_hits":["pikk-1"]}`,
      `{"type":"keys","keys":["pikk-1"]}`,
      `{"type":"records","rows":[{"id":"m1","key":"pikk-1"},{"id":"m2","key":"pikk-1"}]}`,
    ]
    expect error_for("peer", fetch) == "out_of_turn"
  })
}

test "a join by whole rows gives the same matches, and the peer's rows aren't kept" {
  with_monuments(() => {
    begin_join()
    rows = `{"type":"rows","rows":[{"key":"pikk-1","record":"a cafe"},`
    expect send("peer", rows + `{"key":"uus-9","record":{}}],"more":true}`)
      == `{"type":"confirmed","keys":1,"records":2,"pairs":2}`
    expect matches_in(send("peer", rows + `{"key":"pikk-1","record":"a cafe"}],"more":false}`))
      == ["pikk-1/m1 x 3", "pikk-1/m2 x 3"]

    expect count_writes_containing("licences") > 0
    expect count_writes_containing("a cafe") == 0 and count_writes_containing("uus-9") == 0
  })
}

fn nested(depth: Size) -> Text { "[".repeat(depth) + "]".repeat(depth) }

test "a record that repeats a name, or is nested too deeply, is refused and changes nothing" {
  with_monuments(() => {
    expect error_for("keeper", put_record(each(`{"b":1,"b":2}`, nested(10_001)))) == "malformed"
    expect json.parse(send("peer", join())).at("version").int() == 1
  })
}

test "a record arrives as it was stored, even after a restart" {
  record = each(
    `null`,
    `[1e400,-0.0,12345678901234567890123.10]`,
    `{"b":1,"a":{},"c":"\u00f5 õ \ud800 \n \"}"}`,
    nested(10_000),
  )

  with_monuments(() => {
    expect type_of(send("keeper", put_record(record))) == "updated"
    start([])

    sign_in("later", "trade")
    begin_join("later")
    _ = send("later", `{"type":"keys","keys":{"uus-9":1}}`)
    expect send("later", fetch)
      == `{"type":"matches","matches":[{"key":"uus-9","peer_rows":1,"id":"m9","record":`
        + record
        + `}],"more":false}`
  })
}

test "a shutdown doesn't wait for an open join, and isn't taken for a limit on it" {
  with_monuments(() => {
    begin_join()
    since = checkpoint()
    send_sigterm()
    expect since.exit_codes() == [0] and checkpoint().at - since.at < 1000

    reply = write_bytes("peer", "", 1s)
    expect reply.is_closed() and reply.bytes().is_empty()
  })
}

test "a canceled join releases nothing, and the next one starts afresh" {
  with_monuments(() => {
    begin_join()
    _ = send("peer", two_keys)
    expect send("peer", cancel) == `{"type":"canceled"}`
    begin_join()
    expect send("peer", fetch) == `{"type":"matches","matches":[],"more":false}`
  })
}

test "only a partner can join, and only a keeper can read the log" {
  with_monuments(() => {
    sign_in("stranger", "tax")
    expect error_for("stranger", join()) == "no_register"
    expect error_for("peer", `{"type":"log"}`) == "forbidden"
    expect logged().is_empty()
    expect error_for("keeper", join()) == "no_register"
  })
}

test "a peer that stops being a partner gets nothing more from a join that it began" {
  with_monuments(() => {
    begin_join()
    _ = send("peer", two_keys)
    _ = send("keeper", share([]))
    expect error_for("peer", each(fetch, two_keys)) == "no_register"
  })
}

test "a fetch that follows a refused batch gets no partial result" {
  with_monuments(() => {
    begin_join()
    _ = send("peer", two_keys)
    (batch, code) = each(
      (`{"type":"keys","keys":{"lai-2":6}}`, "too_many_rows"),
      (`{"type":"keys","keys":{"lai-2":0}}`, "malformed"),
      (`{"type":"keys","keys":{"lai-2":1,"lai-2":1}}`, "malformed"),
      (`{"type":"keys","keys":{"":1}}`, "malformed"),
    )
    expect error_for("peer", "{batch}\n{fetch}") == code
  })
}

// ## Versions

test "every round sees the version that the request began with" {
  with_monuments(() => {
    begin_join()
    _ = send("keeper", update([("m5", "uus-9")], remove: ["m1"]))
    expect send("peer", two_keys) == `{"type":"confirmed","keys":1,"records":2,"pairs":6}`
    _ = send("keeper", update([("m2", "lai-2")]))
    expect matches_in(send("peer", fetch)) == ["pikk-1/m1 x 3", "pikk-1/m2 x 3"]

    expect json.parse(send("peer", join())).at("version").int() == 3
    _ = send("peer", two_keys)
    expect matches_in(send("peer", fetch)) == ["uus-9/m5 x 1"]
  })
}

test "joins that race with an update each get the whole of the version that they were told" {
  with_monuments(() => {
    for i in 0..2 { sign_in("peer-{i}", "trade") }
    simulate(only: [], () => {
      _ = tasks.all(
        () => send("keeper", update([("m5", "uus-9")], remove: ["m1"])),
        () => tasks.map_index(2, i => {
          version = json.parse(send("peer-{i}", join())).at("version").int()
          _ = send("peer-{i}", two_keys)
          found = matches_in(send("peer-{i}", fetch)).join(", ")
          expect found
            == if version == 1 {
              "pikk-1/m1 x 3, pikk-1/m2 x 3"
            } else {
              "pikk-1/m2 x 3, uus-9/m5 x 1"
            }
        }),
      )
    })

    expect logged().size == 6
  })
}
