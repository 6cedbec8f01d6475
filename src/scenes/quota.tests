// A peer's share of the log, and what it can tell from being charged or refused.
import json
import server/scenarios { count_writes_containing, start }
import ../protocol
import ../samples
import ../values { JoinKey }
import ./messages {
  Summary, batch_of, cancel, fetch, join, licences_summary, line_of, share, type_of, usual_summary,
}
import ./node {
  begin_join, buildings, error_for, expect_shared, grant, logged, send, sign_in, small_quota,
  with_monuments,
}

with scenarios

fn long_keys(count: Size) -> List<JoinKey> {
  List.filled_by(count, i => JoinKey.of(i.zero_pad(200)) else panic("it has 200 bytes"))
}

const long_summary: Summary = Summary {
  rows: 10_000,
  row_bytes: 3_000_000,
  keys: 10_000,
  key_bytes: 2_000_000,
}

test "a peer that uses up its share of the log doesn't stop the others" {
  // Control characters take six bytes each in JSON, so these keys make an entry of 600 KB.
  rows = List.filled_by(400, i => samples.row("m{i}", "{i}" + "\u{1}".repeat(250)))
  batch = batch_of(rows.map(row => row.key))
  with_monuments(rows, partners: ["trade", "tax"], settings: small_quota, () => {
    _ = send("peer", join(Summary { ..usual_summary, rows: 900 }))
    expect type_of(send("peer", batch)) == "confirmed"
    expect error_for("peer", batch) == "over_quota"

    sign_in("other", "tax")
    begin_join("other")
  })
}

test "a filter round or a page that's over the quota leaves no entry, and a restart renews it" {
  request = join(licences_summary, purpose: "licence review")
  rounds = [
    `{"type":"narrow","seed":7,"hashes":1,"bits":"/w=="}`,
    `{"type":"filter","hashes":8}`,
    fetch,
  ]
  with_monuments(buildings, settings: small_quota, () => {
    for i in 0..rounds.size {
      sign_in("peer-{i}", "trade")
      _ = send("peer-{i}", request)
      expect type_of(send("peer-{i}", batch_of(["101000002"]))) == "confirmed"
    }

    var reply = send("peer", request)
    while type_of(reply) == "proposal" {
      _ = send("peer", cancel)
      reply = send("peer", request)
    }

    expect json.parse(reply).at("code").text() == "over_quota"
    before = logged()
    for i, round in rounds { expect error_for("peer-{i}", round) == "over_quota" }
    expect logged() == before

    start([])
    sign_in("later", "trade")
    expect send("later", request).contains(`"version":1,"rows":4,`)
    sign_in("auditor", "heritage")
    expect logged("auditor").size == before.size + 1
  })
}

test "a sample or a batch is charged for its keys, even if none of them matches" {
  keys = long_keys(10_000)
  rows = keys.map(key => protocol.PeerRow { key, record: json.encode_raw(0) })
  with_monuments([], settings: small_quota, () => {
    for i, batch in [batch_of(keys), line_of(:rows(protocol.RowBatch { rows, more: true }))] {
      sign_in("peer-{i}", "trade")
      expect type_of(send("peer-{i}", join(long_summary))) == "proposal"
      expect error_for("peer-{i}", batch) == "over_quota"
    }

    sampled = Summary { ..long_summary, sample: keys }
    expect error_for("peer", join(sampled)) == "over_quota"
    expect logged().size == 2
  })
}

test "a peer's quota runs out at the same batch whichever keys match, and only those are saved" {
  keys = long_keys(1_000)
  held = each(0, 1, 1_000)
  rows = keys.first_items(held).map(key => samples.row(key, key))
  with_monuments(rows, settings: small_quota, () => {
    _ = send("peer", join(Summary { ..long_summary, sample: keys }))
    for _ in 0..3 { expect type_of(send("peer", batch_of(keys))) == "confirmed" }
    expect error_for("peer", batch_of(keys)) == "over_quota"
    expect (count_writes_containing(keys[999]) > 0) == (held == 1_000)
  })
}

test "a proposal's quota runs out at the same byte, whatever its estimate" {
  keys = long_keys(4_924)
  summary = Summary { ..long_summary, sample: keys }
  hits = each(0, 1, 9)
  rows =
    List.filled_by(9, i => samples.row("m{i}", if i < hits { "{keys[i]}" } else { "pikk-{i}" }))
  purpose = "p".repeat(216)  // This takes the charge to exactly the quota.
  with_monuments(rows, settings: small_quota, () => {
    sign_in("over", "trade")
    expect error_for("over", join(summary, purpose: purpose + "p")) == "over_quota"
    expect type_of(send("peer", join(summary, purpose: purpose))) == "proposal"
  })
}

test "a batch's other errors come in order before over_quota, and cost nothing" {
  (rows, partners, code): (Int, List<Text>, Str) =
    each((999, [], "too_many_rows"), (10_000, [], "no_register"), (10_000, ["trade"], "no_field"))
  with_monuments([], settings: small_quota, () => {
    _ = send("peer", join(Summary { ..usual_summary, rows }))
    grant("trade", `["name"]`)
    expect_shared(share(partners))
    expect error_for("peer", batch_of(long_keys(each(1_000, 5_000)))) == code

    expect_shared(share())
    sign_in("later", "trade")
    _ = send("later", join(long_summary))
    expect type_of(send("later", batch_of(long_keys(4_000)))) == "confirmed"
    expect error_for("later", batch_of(long_keys(1_000))) == "over_quota"
  })
}

test "a page that's refused for its conditions tells the peer nothing through its quota" {
  key: JoinKey = "\u{1}".repeat(250)  // Each row takes 1.5 KB of a page's entry.
  rows =
    List.filled_by(each(0, 500, 700), i => samples.row_holding("m{i}", key, `{"status":"pending"}`))
  with_monuments(rows, settings: small_quota, () => {
    _ = send("peer", join(fields: `["name"]`, conditions: `{"status":["protected","pending"]}`))
    _ = send("peer", batch_of([key]))
    grant("trade", `["name"]`)
    expect error_for("peer", fetch) == "no_field"

    sign_in("later", "trade")
    _ = send("later", join(long_summary))
    expect type_of(send("later", batch_of(long_keys(4_000)))) == "confirmed"
  })
}
