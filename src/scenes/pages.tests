// What may happen between two pages of matches.
import json
import tasks
import server/scenarios { set_disk_fault, wait }
import ../samples
import ../values { Row }
import ./messages {
  ask_for_filter, cancel, fetch, filters_off, has_more, join, matches_in, page_size,
  passes_everything, share, two_keys, type_of, update,
}
import ./node {
  begin_join, error_for, expect_shared, grant, load, logged, logged_pages, send, with_monuments,
}

with scenarios

// A key with 1,002 rows, the first of which is "p0000". Its last two are on the second page.
const long_key = `{"type":"keys","keys":{"pikk-1":3,"aia-5":2}}`

const second_page: List<Text> = [
  "aia-5/p1000 x 2", "aia-5/p1001 x 2", "pikk-1/m1 x 3", "pikk-1/m2 x 3",
]

// Takes a join on "peer" as far as the first of its two pages.
fn after_first_page(scene: fn()) {
  with_monuments(() => {
    load(List.filled_by(page_size + 2, i => samples.row("p{i.zero_pad(4)}", "aia-5")))
    begin_join()
    expect send("peer", long_key) == `{"type":"confirmed","keys":2,"records":1004,"pairs":2010}`

    page = send("peer", fetch)
    expect matches_in(page) == List.filled_by(page_size, i => "aia-5/p{i.zero_pad(4)} x 2")
    expect has_more(page)
    scene()
  })
}

test "an update between two pages changes neither of them" {
  after_first_page(() => {
    // This removes the row that the first page ended on, and adds, moves and edits later ones.
    _ = send("keeper", update([("p1000a", "aia-5"), ("m1", "lai-2")], remove: ["p0999", "p1001"]))
    load([Row { id: "m2", key: "pikk-1", record: json.encode_raw("edited") }])

    page = send("peer", fetch)
    expect matches_in(page) == second_page and not has_more(page)
    expect logged_pages() == [page_size, 4]
    entries = json.parse(send("keeper", `{"type":"log"}`)).at("entries").items()
    expect entries.map(entry => entry.at("request").at("version").int()) == [2, 2, 2, 2]
  })
}

test "a partner that's removed between two pages doesn't get the second" {
  after_first_page(() => {
    _ = send("keeper", share(["tax"]))
    expect error_for("peer", fetch) == "no_register"
    expect logged_pages() == [page_size]
  })
}

test "a grant that's made between two pages stops the second" {
  after_first_page(() => {
    grant("trade", `["name","status"]`)
    expect error_for("peer", fetch) == "no_field"
    expect logged_pages() == [page_size]
  })
}

test "a cancel between two pages releases no more, and the next join starts afresh" {
  after_first_page(() => {
    expect send("peer", cancel) == `{"type":"canceled"}`
    expect logged_pages() == [page_size]

    begin_join()
    _ = send("peer", two_keys)
    expect matches_in(send("peer", fetch)) == ["pikk-1/m1 x 3", "pikk-1/m2 x 3"]
  })
}

test "between two pages, anything but a fetch or a cancel ends the join" {
  after_first_page(() => {
    message = each(
      `{"type":"keys","keys":{"lai-2":1}}`,
      `{"type":"rows","rows":[{"key":"lai-2","record":0}],"more":false}`,
      passes_everything,
      ask_for_filter,
      join(),
    )
    expect error_for("peer", "{message}\n{fetch}") == "out_of_turn"
    expect logged().size == 3
  })
}

test "between two pages, a filter round is out of turn even with filters off" {
  after_first_page(() => {
    expect_shared(filters_off)
    expect error_for("peer", each(ask_for_filter, passes_everything)) == "out_of_turn"
  })
}

test "a second page that can't be logged isn't sent" {
  after_first_page(() => {
    set_disk_fault(each(scenarios.DiskFault.full, :error))
    expect error_for("peer", fetch) == "unavailable"
  })
}

test "a join can't be kept past half an hour by holding back a fetch" {
  with_monuments(() => {
    load(List.filled_by(page_size + 2, i => samples.row("p{i.zero_pad(4)}", "aia-5")))
    begin_join()
    for _ in 0..7 {
      wait(4m, jumps: 2)
      _ = send("peer", passes_everything)
    }

    _ = send("peer", long_key)
    expect has_more(send("peer", fetch))
    wait(4m, jumps: 2)
    expect error_for("peer", fetch) == "expired"
  })
}

test "if a fetch races with the partner's removal, the log has the page just if it was sent" {
  after_first_page(() => {
    (page, _) = simulate(only: [], () => {
      tasks.all(() => send("peer", fetch), () => send("keeper", share([])))
    })

    if type_of(page) == "matches" {
      expect matches_in(page) == second_page and logged_pages() == [page_size, 4]
    } else {
      expect json.parse(page).at("code").text() == "no_register" and logged_pages() == [page_size]
    }
  })
}
