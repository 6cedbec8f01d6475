// The filter rounds, and the setting that turns them off.
import json
import tasks
import server/scenarios { power_loss, set_disk_fault, start, wait, write_bytes }
import ../bloom
import ../samples
import ./messages {
  Summary, ask_for_filter, fetch, filter_in, filters_off, filters_on, join, large_summary,
  licences_summary, line_of, matches_in, passes_everything, share, two_keys, type_of, update,
}
import ./node {
  begin_join, buildings, error_for, expect_shared, load, logged, send, sign_in, with_monuments,
}

with scenarios

// ## Filters

test "a false positive releases no record" {
  with_monuments(() => {
    begin_join()
    expect send("peer", passes_everything) == `{"type":"narrowed","candidates":3}`
    expect matches_in(send("peer", fetch)).is_empty()

    begin_join()
    _ = send("peer", passes_everything)
    _ = send("peer", two_keys)
    expect matches_in(send("peer", fetch)) == ["pikk-1/m1 x 3", "pikk-1/m2 x 3"]
  })
}

test "each round narrows what the earlier ones left, and is logged" {
  with_monuments(() => {
    begin_join()
    _ = send("keeper", update([], remove: ["m3"]))  // The first scan comes after this.
    mine = bloom.Filter.holding([bloom.fingerprint("lai-2"), bloom.fingerprint("uus-9")], 16, 5)
    for message in [line_of(:narrow(mine)), passes_everything] {
      expect send("peer", message) == `{"type":"narrowed","candidates":1}`
    }

    expect filter_in(send("peer", ask_for_filter)).passes(bloom.fingerprint("lai-2"))
    expect logged().last_items(2) == [
      `{"type":"narrowed","candidates":1}`,
      `{"type":"filter","candidates":1,"hashes":16,"bytes":3}`,
    ]
  })
}

test "a filter with no bits, or with a count of hashes that's out of range, is refused" {
  with_monuments(() => {
    begin_join()
    message = each(
      `{"type":"narrow","seed":1,"hashes":1,"bits":""}`,
      `{"type":"narrow","seed":1,"hashes":0,"bits":"/w=="}`,
      `{"type":"filter","hashes":17}`,
    )
    expect error_for("peer", message) == "malformed"
  })
}

// ## Turning filters off

fn expect_filters_from(register: Str, connection: Str) {
  sign_in(connection, "trade")
  _ = send(connection, join(register: register))
  expect type_of(send(connection, ask_for_filter)) == "filter"
}

test "with filters off, a proposal leaves them out and keeps its other numbers" {
  with_monuments(buildings, () => {
    before = json.parse(send("peer", join(large_summary)))
    expect before.at("plan").at("method").text() == "bloom"
    expect before.at("plan").at("costs").json() == `{"keys":1416500,"bloom":4568,"rows":8015000}`

    expect_shared(filters_off)
    sign_in("large", "trade")
    expect send("large", join(large_summary)).ends_with(
      `"version":1,"rows":4,"keys":3,"plan":{"method":"keys",`
        + `"costs":{"keys":1416500,"rows":8015000},"shared_keys":3,"filters":[]}}`
    )
    expect logged()[1] == `{"type":"proposal","method":"keys","rows":4,"keys":3,"sample_hits":[]}`

    sign_in("small", "trade")
    summary = Summary { ..licences_summary, sample: ["101000002"] }
    expect json.parse(send("small", join(summary))).at("plan").json()
      == `{"method":"rows","costs":{"keys":3042,"rows":1820},"shared_keys":2,"filters":[]}`
  })
}

test "with filters off, a filter round is refused and leaves no entry" {
  with_monuments(buildings, () => {
    expect_shared(filters_off)
    for i, message in [ask_for_filter, passes_everything] {
      sign_in("peer-{i}", "trade")
      begin_join("peer-{i}")
      expect error_for("peer-{i}", message) == "no_filters"
    }

    expect logged().map(entry => type_of(entry)) == ["proposal", "proposal"]
  })
}

test "turning filters off reaches open joins, which can still finish by keys or rows" {
  with_monuments(buildings, () => {
    for i in 0..3 {
      sign_in("peer-{i}", "trade")
      _ = send("peer-{i}", join(large_summary))
      expect send("peer-{i}", passes_everything) == `{"type":"narrowed","candidates":3}`
    }

    expect_shared(filters_off)
    expect error_for("peer-0", each(ask_for_filter, passes_everything)) == "no_filters"

    expect send("peer-1", `{"type":"keys","keys":{"101000001":2}}`)
      == `{"type":"confirmed","keys":1,"records":2,"pairs":4}`
    expect matches_in(send("peer-1", fetch)) == ["101000001/m1 x 2", "101000001/m2 x 2"]

    rows = `{"type":"rows","rows":[{"key":"101000002","record":0}],"more":false}`
    expect matches_in(send("peer-2", rows)) == ["101000002/m3 x 1"]
  })
}

test "filters stay off through a share, an update and a power cut, in that register alone" {
  with_monuments(buildings, () => {
    expect_shared(share(register: "land"))
    expect_shared(filters_off)
    expect_shared(share(["trade", "tax"]))
    load([samples.row("m5", "101000004")])
    expect_filters_from("land", "before")

    power_loss()
    start([])
    sign_in("other", "tax")
    begin_join("other")
    expect error_for("other", ask_for_filter) == "no_filters"
    expect_filters_from("land", "after")

    sign_in("later", "heritage")
    expect_shared(filters_on, "later")
    for register in ["monuments", "land"] { expect_filters_from(register, register) }
  })
}

test "a join that began with filters off can use them once they're on" {
  with_monuments(buildings, () => {
    expect_shared(filters_off)
    begin_join()
    expect_shared(filters_on)
    expect type_of(send("peer", ask_for_filter)) == "filter"
  })
}

test "a filter round that begins while the setting is being saved is refused" {
  with_monuments(buildings, () => {
    begin_join()
    set_disk_fault(:slow(2s))
    _ = write_bytes("keeper", "{filters_off}\n", 0s)
    wait(1s)
    expect error_for("peer", each(ask_for_filter, passes_everything)) == "no_filters"
  })
}

test "if filter rounds race with turning filters off, the log has just those that were answered" {
  with_monuments(buildings, () => {
    sign_in("other", "trade")
    for connection in ["peer", "other"] { begin_join(connection) }
    (filter, narrowed, _) = simulate(only: [], () => {
      tasks.all(
        () => send("peer", ask_for_filter),
        () => send("other", passes_everything),
        () => send("keeper", filters_off),
      )
    })

    entries = logged().map(entry => type_of(entry))
    for (reply, kind) in [(filter, "filter"), (narrowed, "narrowed")] {
      if entries.has(kind) {
        expect type_of(reply) == kind
      } else {
        expect json.parse(reply).at("code").text() == "no_filters"
      }
    }
  })
}

test "whatever fails, filters stay off once the keeper has been told that they are" {
  with_monuments(buildings, () => {
    reply = simulate(() => send("keeper", filters_off))
    power_loss()
    start([])

    sign_in("later", "trade")
    begin_join("later")
    if reply == `{"type":"shared"}` { expect error_for("later", ask_for_filter) == "no_filters" }
  })
}

test "a removed partner isn't told that filters are off" {
  with_monuments(buildings, () => {
    begin_join()
    expect_shared(share([], filters: "false"))
    expect error_for("peer", each(ask_for_filter, passes_everything)) == "no_register"
  })
}

test "a share whose setting isn't true or false changes nothing" {
  with_monuments(buildings, () => {
    message = share([], filters: each(`"off"`, "0", "null"))
    expect error_for("keeper", message) == "malformed"
    expect_filters_from("monuments", "later")
  })
}
