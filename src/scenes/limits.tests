// The limits on a join's time, and on a caller's open joins and connections.
import json
import server/scenarios { close, set_disk_fault, wait, write_bytes }
import ../protocol
import ../values { Row }
import ./messages { fetch, hello, join, passes_everything, type_of }
import ./node {
  begin_join, error_for, load, logged_pages, send, sign_in, with_monuments, with_node,
}

with scenarios

test "a request can't hold an old version for over half an hour" {
  with_monuments(() => {
    begin_join()
    for _ in 0..7 {
      wait(4m, jumps: 2)
      expect type_of(send("peer", passes_everything)) == "narrowed"
    }

    wait(4m, jumps: 2)
    expect error_for("peer", fetch) == "expired"
  })
}

// Takes a join on "peer" to about 20 seconds before its half hour, with a page of 1 MiB to fetch.
fn near_the_half_hour(scene: fn()) {
  with_monuments(() => {
    record = json.encode_raw("x".repeat(65_000))
    load(List.filled_by(20, i => Row { id: "p{i}", key: "aia-5", record }))
    begin_join()
    _ = send("peer", `{"type":"keys","keys":{"pikk-1":3,"aia-5":2}}`)
    for _ in 0..7 {
      wait(254s, jumps: 2)
      expect type_of(send("peer", passes_everything)) == "narrowed"
    }

    scene()
  })
}

// A join holds its snapshot for as long as it counts as one of the peer's eight.
fn expect_no_open_join() {
  for i in 0..8 {
    sign_in("peer-{i}", "trade")
    begin_join("peer-{i}")
  }
}

test "a join ends at its half hour even if the peer says nothing more" {
  near_the_half_hour(() => {
    wait(4m, jumps: 2)
    expect_no_open_join()
  })
}

type Stall = silence | half_a_line | unread_page

test "however a peer stalls, its join ends at the half hour, and no error follows half a page" {
  stall = each(Stall.all)
  near_the_half_hour(() => {
    sent: Text = match stall {
      :silence => ""
      :half_a_line => fetch
      :unread_page => "{fetch}\n"
    }

    _ = write_bytes("peer", sent, 0s)
    wait(25s)
    expect_no_open_join()

    reply = write_bytes("peer", "", 10s)
    expect reply.is_closed()
    if stall == :unread_page {
      expect not reply.bytes().has('\n')
    } else {
      expect reply.bytes().utf8_lossy() == protocol.refused(:expired).line()
    }
  })
}

test "a fetch that was sent ahead isn't answered after the half hour" {
  near_the_half_hour(() => {
    set_disk_fault(:slow(25s))  // The time runs out while the first page's entry is being saved.
    reply = write_bytes("peer", "{fetch}\n{fetch}\n", 2m)
    lines = reply.bytes().utf8_lossy()
    expect lines.lines().map(line => type_of(line)) == ["matches", "error"]
    expect lines.ends_with(protocol.refused(:expired).line())

    set_disk_fault(:ok)
    sign_in("auditor", "heritage")
    expect logged_pages("auditor") == [17]
  })
}

test "a peer can have eight joins open, and a dropped connection frees one" {
  with_monuments(() => {
    for i in 0..9 { sign_in("peer-{i}", "trade") }
    for i in 0..8 { begin_join("peer-{i}") }
    expect error_for("peer-8", join()) == "busy"

    close("peer-0")
    wait(1s)
    begin_join()
  })
}

test "a caller can have sixteen connections, and closing one makes room for another" {
  with_node(() => {
    for i in 0..16 { sign_in("tax-{i}", "tax") }
    expect error_for("one more", hello("tax")) == "busy"
    sign_in("keeper", "heritage")

    close("tax-0")
    wait(1s)
    sign_in("another", "tax")
  })
}
