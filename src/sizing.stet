// Estimates the bytes of a join's matches, by scaling up those of the peer's sample. It reads no
// other record, since nothing that a peer is told may depend on one whose key it didn't name.
import json
import ./bloom
import ./matching { Match, PageLimits }
import ./planner { Summary }
import ./registers { Snapshot }
import ./values { JoinKey, RowId }

// `hits` is the sampled keys that the register has. Returns none if there's nothing to go by, or if
// the estimate is too large for an Int.
pub fn estimate_match_bytes(
  snapshot: Snapshot,
  peer: Summary,
  hits: [JoinKey],
  shared_keys: Int,
  limits: PageLimits = PageLimits {},
) -> Int? {
  claim if shared_keys == 0 { result == 0 } else if hits.is_empty() { result is none }
  claim before Snapshot.count_selected(_, key) { hits.has(key) }
  claim before Snapshot.next_with(_, key, _) { hits.has(key) }

  if shared_keys == 0 { return 0 }
  if hits.is_empty() { return none }

  var matched = List<MatchedKey>()
  for key in hits {
    matches = snapshot.count_selected(key)
    if matches > 0 {
      matched.push(MatchedKey { key, matches, print: bloom.fingerprint(key) })
    }
  }

  if matched.is_empty() { return 0 }

  // This shuffles the keys, since the start of a sorted sample may not be like the rest.
  matched.sort_by(each_key => each_key.print)
  sizes = measure(snapshot, matched, peer.rows / peer.keys, limits)
  matches = matched.sum(each_key => each_key.matches)
  sample_bytes = try sizes.sum().mul_div(matches, sizes.size, :half_even)
  sample_bytes.mul_div(shared_keys, hits.size, :half_even)
}

data MatchedKey { key: JoinKey, matches: Int, print: bloom.Fingerprint }

// Returns the sizes of up to a page of these keys' matches, as they would be sent. A limit on the
// stored bytes would make the estimate depend on fields outside the grant.
fn measure(
  snapshot: Snapshot,
  keys: [MatchedKey],
  peer_rows: Int,
  limits: PageLimits,
) -> List<Int> {
  var sizes = List<Int>(), record_bytes = 0
  for matched in keys {
    var after: RowId? = none
    for _ in 0..matched.matches {
      row = snapshot.next_with(matched.key, after) else panic("each counted match is there")
      found = Match { key: row.key, peer_rows, id: row.id, record: row.record }
      sizes.push(json.encode(found).size)
      record_bytes += row.record.json().size
      if sizes.size >= limits.matches or record_bytes >= limits.bytes { return sizes }
      after = row.id
    }
  }

  sizes
}
