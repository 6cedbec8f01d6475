// Signing in, and a keeper's updates. The scenes about joins are in scenes/, by subject.
import json
import tasks
import server/scenarios {
  checkpoint, count_writes_containing, power_loss, send_sigterm, set_disk_fault, start, wait,
  write_bytes,
}
import ./samples
import ./values { Row }
import ./scenes/messages {
  Summary, ask_for_filter, cancel, fetch, filters_off, has_more, join, matches_in, page_size,
  passes_everything, put_record, share, two_keys, type_of, update, usual_summary,
}
import ./scenes/node {
  begin_join, error_for, expect_shared, grant, load, logged, logged_pages, send, sign_in,
  with_monuments, with_node,
}

with scenarios

// ## Signing in

test "nothing is answered without a valid token" {
  with_node(() => {
    expect error_for("a", share()) == "bad_token"
    expect error_for("b", `{"type":"hello","token":"guess"}` + "\n" + share()) == "bad_token"
    expect error_for("c", `{"type":"hello","token":""}`) == "bad_token"
    expect error_for("d", "tere") == "malformed"
    expect error_for("e", "x".repeat(2_000)) == "too_long"
  })
}

test "only a keeper can share a register" {
  with_node(() => {
    sign_in("peer", "trade")
    expect error_for("peer", share()) == "forbidden"
    sign_in("keeper", "heritage")
    expect send("keeper", share()) == `{"type":"shared"}`
  })
}

test "a shutdown doesn't wait for an idle client" {
  with_node(() => {
    sign_in("peer", "trade")
    since = checkpoint()
    send_sigterm()
    expect since.exit_codes() == [0]
    expect checkpoint().at - since.at < 1000
  })
}

// ## Updates

test "only a keeper can update a register, and only one that exists" {
  with_monuments(() => {
    expect error_for("peer", update([("m9", "uus-9")])) == "forbidden"
    expect error_for("keeper", `{"type":"update","register":"land"}`) == "no_register"
  })
}

test "updates that arrive at once each make a version of their own" {
  with_monuments(() => {
    for i in 0..3 { sign_in("keeper-{i}", "heritage") }
    replies = simulate(only: [], () => {
      tasks.map_index(3, i => send("keeper-{i}", update([("n{i}", "uus-9")])))
    })

    expect replies.map(reply => json.parse(reply).at("version").int()).sorted() == [2, 3, 4]
  })
}

// ## Joins

test "a join request gets each method's cost, and the cheapest is proposed" {
  with_monuments(() => {
    expect json.parse(send("peer", join())).at("plan").json()
      == `{"method":"keys","costs":{"keys":3033,"bloom":4515,"rows":5500},`
        + `"shared_keys":1,"filters":[{"sender":"node","hashes":2}]}`
  })
}

test "a summary with more keys than rows is refused" {
  with_monuments(() => {
    expect error_for("peer", join(Summary { ..usual_summary, rows: 2 })) == "malformed"
  })
}

test "a join by exact keys returns each record with the peer's count of its key" {
  with_monuments(() => {
    begin_join()
    expect send("peer", two_keys) == `{"type":"confirmed","keys":1,"records":2,"pairs":6}`
    expect matches_in(send("peer", fetch)) == ["pikk-1/m1 x 3", "pikk-1/m2 x 3"]
    expect logged() == [
      `{"type":"proposal","method":"keys","rows":4,"keys":3,"match_bytes":128,"sample_hits":["pikk-1"]}`,
      `{"type":"keys","keys":["pikk-1"]}`,
      `{"type":"records","rows":[{"id":"m1","key":"pikk-1"},{"id":"m2","key":"pikk-1"}]}`,
    ]
    expect error_for("peer", fetch) == "out_of_turn"
  })
}

test "a join by whole rows gives the same matches, and the peer's rows aren't kept" {
  with_monuments(() => {
    begin_join()
    rows = `{"type":"rows","rows":[{"key":"pikk-1","record":"a cafe"},`
    expect send("peer", rows + `{"key":"uus-9","record":{}}],"more":true}`)
      == `{"type":"confirmed","keys":1,"records":2,"pairs":2}`
    expect matches_in(send("peer", rows + `{"key":"pikk-1","record":"a cafe"}],"more":false}`))
      == ["pikk-1/m1 x 3", "pikk-1/m2 x 3"]

    expect count_writes_containing("licences") > 0
    expect count_writes_containing("a cafe") == 0 and count_writes_containing("uus-9") == 0
  })
}

fn nested(depth: Size) -> Text { "[".repeat(depth) + "]".repeat(depth) }

test "a record that repeats a name, or is nested too deeply, is refused and changes nothing" {
  with_monuments(() => {
    expect error_for("keeper", put_record(each(`{"b":1,"b":2}`, nested(10_001)))) == "malformed"
    expect json.parse(send("peer", join())).at("version").int() == 1
  })
}

test "a record arrives as it was stored, even after a restart" {
  record = each(
    `null`,
    `[1e400,-0.0,12345678901234567890123.10]`,
    `{"b":1,"a":{},"c":"\u00f5 õ \ud800 \n \"}"}`,
    nested(10_000),
  )

  with_monuments(() => {
    expect type_of(send("keeper", put_record(record))) == "updated"
    start([])

    sign_in("later", "trade")
    begin_join("later")
    _ = send("later", `{"type":"keys","keys":{"uus-9":1}}`)
    expect send("later", fetch)
      == `{"type":"matches","matches":[{"key":"uus-9","peer_rows":1,"id":"m9","record":`
        + record
        + `}],"more":false}`
  })
}

test "a shutdown doesn't wait for an open join, and isn't taken for a limit on it" {
  with_monuments(() => {
    begin_join()
    since = checkpoint()
    send_sigterm()
    expect since.exit_codes() == [0] and checkpoint().at - since.at < 1000

    reply = write_bytes("peer", "", 1s)
    expect reply.is_closed() and reply.bytes().is_empty()
  })
}

test "a canceled join releases nothing, and the next one starts afresh" {
  with_monuments(() => {
    begin_join()
    _ = send("peer", two_keys)
    expect send("peer", cancel) == `{"type":"canceled"}`
    begin_join()
    expect send("peer", fetch) == `{"type":"matches","matches":[],"more":false}`
  })
}

test "only a partner can join, and only a keeper can read the log" {
  with_monuments(() => {
    sign_in("stranger", "tax")
    expect error_for("stranger", join()) == "no_register"
    expect error_for("peer", `{"type":"log"}`) == "forbidden"
    expect logged().is_empty()
    expect error_for("keeper", join()) == "no_register"
  })
}

test "a peer that stops being a partner gets nothing more from a join that it began" {
  with_monuments(() => {
    begin_join()
    _ = send("peer", two_keys)
    _ = send("keeper", share([]))
    expect error_for("peer", each(fetch, two_keys)) == "no_register"
  })
}

test "a fetch that follows a refused batch gets no partial result" {
  with_monuments(() => {
    begin_join()
    _ = send("peer", two_keys)
    (batch, code) = each(
      (`{"type":"keys","keys":{"lai-2":6}}`, "too_many_rows"),
      (`{"type":"keys","keys":{"lai-2":0}}`, "malformed"),
      (`{"type":"keys","keys":{"lai-2":1,"lai-2":1}}`, "malformed"),
      (`{"type":"keys","keys":{"":1}}`, "malformed"),
    )
    expect error_for("peer", "{batch}\n{fetch}") == code
  })
}

// ## Versions

test "every round sees the version that the request began with" {
  with_monuments(() => {
    begin_join()
    _ = send("keeper", update([("m5", "uus-9")], remove: ["m1"]))
    expect send("peer", two_keys) == `{"type":"confirmed","keys":1,"records":2,"pairs":6}`
    _ = send("keeper", update([("m2", "lai-2")]))
    expect matches_in(send("peer", fetch)) == ["pikk-1/m1 x 3", "pikk-1/m2 x 3"]

    expect json.parse(send("peer", join())).at("version").int() == 3
    _ = send("peer", two_keys)
    expect matches_in(send("peer", fetch)) == ["uus-9/m5 x 1"]
  })
}

test "joins that race with an update each get the whole of the version that they were told" {
  with_monuments(() => {
    for i in 0..2 { sign_in("peer-{i}", "trade") }
    simulate(only: [], () => {
      _ = tasks.all(
        () => send("keeper", update([("m5", "uus-9")], remove: ["m1"])),
        () => tasks.map_index(2, i => {
          version = json.parse(send("peer-{i}", join())).at("version").int()
          _ = send("peer-{i}", two_keys)
          found = matches_in(send("peer-{i}", fetch)).join(", ")
          expect found
            == if version == 1 {
              "pikk-1/m1 x 3, pikk-1/m2 x 3"
            } else {
              "pikk-1/m2 x 3, uus-9/m5 x 1"
            }
        }),
      )
    })

    expect logged().size == 6
  })
}

// ## Between two pages

// A key with 1,002 rows, the first of which is "p0000". Its last two are on the second page.
const long_key = `{"type":"keys","keys":{"pikk-1":3,"aia-5":2}}`

const second_page: List<Text> = [
  "aia-5/p1000 x 2", "aia-5/p1001 x 2", "pikk-1/m1 x 3", "pikk-1/m2 x 3",
]

// Takes a join on "peer" as far as the first of its two pages.
fn after_first_page(scene: fn()) {
  with_monuments(() => {
    load(List.filled_by(page_size + 2, i => samples.row("p{i.zero_pad(4)}", "aia-5")))
    begin_join()
    expect send("peer", long_key) == `{"type":"confirmed","keys":2,"records":1004,"pairs":2010}`

    page = send("peer", fetch)
    expect matches_in(page) == List.filled_by(page_size, i => "aia-5/p{i.zero_pad(4)} x 2")
    expect has_more(page)
    scene()
  })
}

test "an update between two pages changes neither of them" {
  after_first_page(() => {
    // This removes the row that the first page ended on, and adds, moves and edits later ones.
    _ = send("keeper", update([("p1000a", "aia-5"), ("m1", "lai-2")], remove: ["p0999", "p1001"]))
    load([Row { id: "m2", key: "pikk-1", record: json.encode_raw("edited") }])

    page = send("peer", fetch)
    expect matches_in(page) == second_page and not has_more(page)
    expect logged_pages() == [page_size, 4]
    entries = json.parse(send("keeper", `{"type":"log"}`)).at("entries").items()
    expect entries.map(entry => entry.at("request").at("version").int()) == [2, 2, 2, 2]
  })
}

test "a partner that's removed between two pages doesn't get the second" {
  after_first_page(() => {
    _ = send("keeper", share(["tax"]))
    expect error_for("peer", fetch) == "no_register"
    expect logged_pages() == [page_size]
  })
}

test "a grant that's made between two pages stops the second" {
  after_first_page(() => {
    grant("trade", `["name","status"]`)
    expect error_for("peer", fetch) == "no_field"
    expect logged_pages() == [page_size]
  })
}

test "a cancel between two pages releases no more, and the next join starts afresh" {
  after_first_page(() => {
    expect send("peer", cancel) == `{"type":"canceled"}`
    expect logged_pages() == [page_size]

    begin_join()
    _ = send("peer", two_keys)
    expect matches_in(send("peer", fetch)) == ["pikk-1/m1 x 3", "pikk-1/m2 x 3"]
  })
}

test "between two pages, anything but a fetch or a cancel ends the join" {
  after_first_page(() => {
    message = each(
      `{"type":"keys","keys":{"lai-2":1}}`,
      `{"type":"rows","rows":[{"key":"lai-2","record":0}],"more":false}`,
      passes_everything,
      ask_for_filter,
      join(),
    )
    expect error_for("peer", "{message}\n{fetch}") == "out_of_turn"
    expect logged().size == 3
  })
}

test "between two pages, a filter round is out of turn even with filters off" {
  after_first_page(() => {
    expect_shared(filters_off)
    expect error_for("peer", each(ask_for_filter, passes_everything)) == "out_of_turn"
  })
}

test "a second page that can't be logged isn't sent" {
  after_first_page(() => {
    set_disk_fault(each(scenarios.DiskFault.full, :error))
    expect error_for("peer", fetch) == "unavailable"
  })
}

test "a join can't be kept past half an hour by holding back a fetch" {
  with_monuments(() => {
    load(List.filled_by(page_size + 2, i => samples.row("p{i.zero_pad(4)}", "aia-5")))
    begin_join()
    for _ in 0..7 {
      wait(4m, jumps: 2)
      _ = send("peer", passes_everything)
    }

    _ = send("peer", long_key)
    expect has_more(send("peer", fetch))
    wait(4m, jumps: 2)
    expect error_for("peer", fetch) == "expired"
  })
}

test "if a fetch races with the partner's removal, the log has the page just if it was sent" {
  after_first_page(() => {
    (page, _) = simulate(only: [], () => {
      tasks.all(() => send("peer", fetch), () => send("keeper", share([])))
    })

    if type_of(page) == "matches" {
      expect matches_in(page) == second_page and logged_pages() == [page_size, 4]
    } else {
      expect json.parse(page).at("code").text() == "no_register" and logged_pages() == [page_size]
    }
  })
}

// ## The disclosure log

test "an entry says who was told, why, and about which version" {
  with_monuments(() => {
    id = json.parse(send("peer", join())).at("request").text()
    _ = send("peer", two_keys)
    excerpt = json.parse(send("keeper", `{"type":"log","after":1}`))
    expect excerpt.at("next").int() == 2 and excerpt.at("entries").items().count() == 1
    expect excerpt.at("entries").item(0).at("request").json()
      == json.object()
        .put("id", id)
        .put("peer", "trade")
        .put("purpose", "licences")
        .put("register", "monuments")
        .put("version", 1)
        .finish()
  })
}

test "what can't be logged isn't sent" {
  with_monuments(() => {
    begin_join()
    _ = send("peer", two_keys)
    set_disk_fault(:full)
    expect error_for("peer", fetch) == "unavailable"
  })
}

test "an update that a full disk refused is never seen, and the node carries on once there's room" {
  with_monuments(() => {
    set_disk_fault(:full)
    expect error_for("keeper", update([("m5", "uus-9")], remove: ["m1"])) == "unavailable"
    set_disk_fault(:ok)
    wait(1m)

    expect json.parse(send("peer", join())).at("version").int() == 1
    _ = send("peer", two_keys)
    expect matches_in(send("peer", fetch)) == ["pikk-1/m1 x 3", "pikk-1/m2 x 3"]
  })
}

test "whatever fails, what a peer received is in the log, and a confirmed update is kept" {
  with_monuments(() => {
    begin_join()
    _ = send("peer", two_keys)
    (page, updated) = simulate(() => {
      (send("peer", fetch), send("keeper", update([("m5", "uus-9")], remove: ["m1", "m2"])))
    })

    power_loss()
    start([])
    sign_in("auditor", "heritage")
    if page.contains("record of") { expect logged("auditor").last()?.contains(`"m2"`) == true }

    sign_in("later", "trade")
    proposal = json.parse(send("later", join()))
    found = (proposal.at("version").int(), proposal.at("rows").int())
    expect found == (2, 3) or (found == (1, 4) and not updated.contains("updated"))
  })
}
