import ./matching { Matching }
import ./samples { registers_of, row_holding, snapshot_of }
import ./selection { Conditions, Fields, Selection }

fn summary_of(keys: Int, repeats: Int = 1) -> Summary {
  Summary { rows: keys * repeats, row_bytes: 0, keys, key_bytes: keys }
}

fn protected_names(rows: [values.Row]) -> Snapshot {
  asked = Selection {
    fields: json.decode<Fields>(`["name"]`),
    conditions: json.decode<Conditions>(`{"protected":[true]}`),
  }

  registers_of(rows).snapshot_for("monuments", "trade", asked)
}

test "a match counts as it's sent, with its escapes and without its stored whitespace" {
  snapshot = snapshot_of([row_holding("m\n1", "õ\"", `{ "a" : [ 1.50, "\u00f5 " ] }`)])
  sent = `{"key":"õ\"","peer_rows":120,"id":"m\n1","record":{"a":[1.50,"\u00f5 "]}}`
  expect estimate_match_bytes(snapshot, summary_of(9, repeats: 120), ["õ\""], 7) == 7 * sent.size
}

test "without a hit there's no estimate, unless no key is shared" {
  snapshot = snapshot_of([row_holding("m1", "pikk", "1")])
  expect estimate_match_bytes(snapshot, summary_of(9), [], 1) is none
  expect estimate_match_bytes(snapshot, summary_of(0), [], 0) == 0
}

test "the estimate is 0 if no sampled row meets the conditions" {
  snapshot = protected_names([row_holding("m1", "pikk", `{"protected":false}`)])
  expect estimate_match_bytes(snapshot, summary_of(9), ["pikk"], 5) == 0
}

test "an estimate that's too large for an Int is left out" {
  snapshot = snapshot_of([row_holding("m1", "pikk", "1")])
  expect estimate_match_bytes(snapshot, summary_of(9), ["pikk"], 1 << 60) is none
}

test "matches beyond a page's worth are counted, and not measured" {
  snapshot = snapshot_of([
    row_holding("m1", "pikk", "1"),
    row_holding("m2", "pikk", "333"),
    row_holding("m3", "pikk", "9".repeat(900)),
  ])

  limits = each(PageLimits { matches: 2 }, PageLimits { bytes: 4 })
  expect estimate_match_bytes(snapshot, summary_of(1), ["pikk"], 1, limits)
    == 3 * `{"key":"pikk","peer_rows":1,"id":"m0","record":22}`.size
}

test "a field that the join doesn't use doesn't change which matches are measured" {
  owner = "x".repeat(each(0, 60_000))
  snapshot = protected_names([
    row_holding("m1", "pikk", `{"name":1,"protected":true,"owner":"` + owner + `"}`),
    row_holding("m2", "pikk", `{"name":333,"protected":true}`),
  ])

  expect estimate_match_bytes(snapshot, summary_of(1), ["pikk"], 1, PageLimits { bytes: 100 })
    == 2 * `{"key":"pikk","peer_rows":1,"id":"m0","record":{"name":22}}`.size
}

test "a sorted sample isn't measured by its first keys alone" {
  rows = List.filled_by(900, i => row_holding(i.zero_pad(3), i.zero_pad(3), "1".repeat(1 + i / 9)))
  (snapshot, hits) = (snapshot_of(rows), rows.map(row => row.key))
  truth = rows.sum(
    row => `{"key":"000","peer_rows":1,"id":"000","record":}`.size + row.record.text().size
  )
  estimate = estimate_match_bytes(snapshot, summary_of(900), hits, 900, PageLimits { matches: 100 })
  expect estimate is some(bytes) and (bytes - truth).abs() * 10 <= truth
}

type Letter = a | b | c | d
type Few = Int where 1 <= it <= 12

data Building { key: Letter, name: Text, owner: Text, protected: Bool }

Building is json.Json

test "with every key sampled, the estimate is exactly the bytes of the matches" (
  ours: List<Building>,
  theirs: Set<Letter>,
  repeats: Few,
) {
  rows = List.filled_by(ours.size, i => row_holding("{i}", ours[i].key.name, json.encode(ours[i])))
  keys = theirs.map(key => JoinKey(key.name))
  hits = keys.filter(key => rows.any(row => row.key == key))
  snapshot = protected_names(rows)
  estimate = estimate_match_bytes(snapshot, summary_of(keys.size, repeats), hits, hits.size)

  var joined = Matching(snapshot, 1_000)
  _ = joined.confirm(Map.of(keys, key => (key, values.Repeats(repeats))))
  var release = joined.finish()
  expect estimate == release.next_page().matches.sum(found => json.encode(found).size)
}
