// Confirms a peer's exact keys, and releases the records that have them. Every method of joining
// ends here, and nothing here knows about filters. A row that doesn't meet the join's conditions is
// treated as if the register didn't have it.
import json { Json }
import sorted { SortedMap }
import ./refusal { Refusal }
import ./registers { Snapshot, follows }
import ./values { Count, JoinKey, Record, Repeats, RowId }

// Some of a peer's rows, as how many of them have each key.
pub type Batch = Map<JoinKey, Repeats>

// The size of a join's result. A key on m of the peer's rows and on n records makes m * n pairs.
pub data Tally { keys: Int = 0, records: Int = 0, pairs: Int = 0 }

// A record of this node's, which pairs with each of the peer's rows that has its key.
pub data Match is Json { key: JoinKey, peer_rows: Int, id: RowId, record: Record }

// How many rows the peer has named for each key that the register has too.
type Confirmed = SortedMap<JoinKey, Int>

pub type Matching {
  pub readonly snapshot: Snapshot,
  pub readonly tally: Tally = Tally {},
  unnamed_rows: Int,  // how many more rows the peer's request said it has
  confirmed: Confirmed = SortedMap(),
}
  claim @confirmed.is_valid()

  // The tally is the size of the result, if the peer were to fetch it now.
  claim @tally.keys == @confirmed.size
  claim @tally.records == @confirmed.entries().sum(entry => @snapshot.selected_with(entry.key))
  claim @tally.pairs
    == @confirmed.entries().sum(entry => entry.value * @snapshot.selected_with(entry.key))

  // Each key that it counts has a record.
  claim every key: JoinKey {
    if @confirmed.has(key) { @snapshot.selected_with(key) > 0 }
  }

pub fn Matching.new(take snapshot: Snapshot, peer_rows: Count) -> Matching {
  claim every key: JoinKey { result.confirmed.get(key) is none }

  Matching { snapshot, unnamed_rows: peer_rows }
}

// Says that a key's count has gone up by `named` if the register has the key, and is otherwise as
// it was.
spec fn Matching.has_counted(self, key: JoinKey, named: Repeats?, before: Confirmed) -> Bool {
  if named is some(repeats) and @snapshot.selected_with(key) != 0 {
    @confirmed.get(key) is some(total) and total == (before.get(key) else 0) + repeats
  } else {
    @confirmed.get(key) == before.get(key)
  }
}

// Whether `keys` has the keys of the batch that the register has, and no others.
pub spec fn Matching.finds_in(self, batch: Batch, keys: [JoinKey]) -> Bool {
  every key: JoinKey {
    keys.has(key) == (batch.has(key) and @snapshot.selected_with(key) != 0)
  }
}

// Takes a batch's rows from those that the peer has left, or refuses it. This is apart from
// `confirm`, since it has to come before the batch's charge, and reading the register after.
pub fn Matching.deduct_rows(edit self, batch: Batch) {
  claim succeeds == (batch.values().sum() <= old @unnamed_rows)

  rows = batch.values().sum()
  if rows > @unnamed_rows { fail Refusal.too_many_rows }
  @unnamed_rows -= rows
}

// Returns the keys of the batch that the register has. A key's repeats add up across batches.
pub fn Matching.confirm(edit self, batch: Batch) -> List<JoinKey> fails nothing {
  claim identical(@snapshot, old @snapshot)

  // A record isn't tested unless the peer named its key.
  claim before Snapshot.count_selected(_, key) { batch.has(key) }

  // A key is confirmed exactly when the peer names it and the register has it, with every repeat.
  claim every key: JoinKey { @has_counted(key, batch.get(key), old @confirmed) }
  claim @finds_in(batch, result)

  var shared_keys = List<JoinKey>()
  for key, repeats in batch {
    invariant every other: JoinKey {
      @has_counted(other, if _rest.has(other) { none } else { batch.get(other) }, old @confirmed)
    }

    invariant every other: JoinKey {
      shared_keys.has(other)
        == (batch.has(other) and not _rest.has(other) and @snapshot.selected_with(other) != 0)
    }

    records = @snapshot.count_selected(key)
    if records == 0 { continue }

    if not @confirmed.has(key) {
      @tally.keys += 1
      @tally.records += records
    }

    @tally.pairs += repeats * records
    _ = @confirmed.put(key, (@confirmed.get(key) else 0) + repeats)
    shared_keys.push(key)
  }

  shared_keys
}

pub spec fn Matching.peer_rows_with(self, key: JoinKey) -> Int? { @confirmed.get(key) }

// How many of the peer's rows pair with the row that has this id. It's none if that's no match.
pub spec fn Matching.peer_rows_for(self, id: RowId) -> Int? {
  @confirmed.get(try @snapshot.selected_key_of(id))
}

// ## Releasing records

pub type Release {
  pub readonly snapshot: Snapshot,
  pending: Confirmed,    // the keys that may have records left
  after: RowId? = none,  // the latest record to be released for the first of those
}
  claim @pending.is_valid()

pub spec fn Release.peer_rows_with(self, key: JoinKey) -> Int? { @pending.get(key) }

// Whether the row with this id has a confirmed key, and no page has had it yet.
pub spec fn Release.owes(self, id: RowId) -> Bool {
  @snapshot.selected_key_of(id) is some(key)
    and @pending.has(key)
    and (follows(id, @after) or @pending.entries()[0].key < key)
}

pub spec fn Match.precedes(self, key: JoinKey, id: RowId) -> Bool {
  @key < key or (@key == key and @id < id)
}

spec fn Release.owes_only_after(self, matches: [Match]) -> Bool {
  every id: RowId {
    if @owes(id) and @snapshot.selected_key_of(id) is some(key) {
      every found in matches { found.precedes(key, id) }
    }
  }
}

pub spec fn is_in_order(matches: [Match]) -> Bool {
  every i in 1..matches.size { matches[i - 1].precedes(matches[i].key, matches[i].id) }
}

pub spec fn has_match_for(matches: [Match], id: RowId) -> Bool {
  any found in matches { found.id == id }
}

// A page ends once it has this many matches, or this many bytes of records as they're sent.
pub data PageLimits { matches: Int = 1_000, bytes: Int = 1 << 20 } where matches > 0, bytes > 0

pub data Page { matches: List<Match>, more: Bool }

pub fn Matching.finish(take self) -> Release {
  claim identical(result.snapshot, old @snapshot) and identical(result.pending, old @confirmed)

  // Every record of a confirmed key is owed.
  claim every id: RowId {
    result.owes(id) == ((old self).peer_rows_for(id) is not none)
  }

  Matching { snapshot, confirmed, .. } = take self
  Release { snapshot, pending: confirmed }
}

// Matches come in the order of their keys and then their ids, however the peer ordered its batches.
pub fn Release.next_page(edit self, limits: PageLimits = PageLimits {}) -> Page {
  claim identical(@snapshot, old @snapshot)

  // A record isn't even read unless its key was confirmed.
  claim before Snapshot.next_with(_, key, _) { (old @pending).has(key) }

  // A record is released only if its own key was confirmed, and carries the peer's count of that
  // key.
  claim every found in result.matches {
    @snapshot.selected_key_of(found.id) == found.key
      and (old @pending).get(found.key) == found.peer_rows
  }

  claim every key: JoinKey {
    @pending.get(key) is none or @pending.get(key) == (old @pending).get(key)
  }

  // What was owed is now either on this page, as the snapshot has it, or still owed, and never
  // both.
  claim every found in result.matches {
    (old self).owes(found.id) and @snapshot.holds(found.id, found.key, found.record)
  }

  claim every id: RowId {
    @owes(id) == ((old self).owes(id) and not has_match_for(result.matches, id))
  }

  // The page is in order, with nothing twice, and what's still owed comes after it.
  claim is_in_order(result.matches) and @owes_only_after(result.matches)

  // The last page is the one that leaves nothing owed, and no other is empty.
  claim result.more == any id: RowId { @owes(id) }
  claim if result.more { result.matches.size > 0 }

  var matches = List<Match>(), bytes = 0
  while @pending.first() is some(next) {
    invariant every found in matches {
      (old self).owes(found.id) and @snapshot.holds(found.id, found.key, found.record)
    }

    invariant every id: RowId {
      @owes(id) == ((old self).owes(id) and not has_match_for(matches, id))
    }

    invariant is_in_order(matches) and @owes_only_after(matches)
    invariant every key: JoinKey {
      if @pending.has(key) { (old @pending).has(key) }
    }

    invariant if matches.size == 0 { bytes == 0 }

    (key, peer_rows) = (next.key, next.value)
    row = @snapshot.next_with(key, @after) else {
      _ = @pending.pop_first()
      @after = none
      continue
    }

    prove @owes(row.id)
    if matches.size >= limits.matches or bytes >= limits.bytes {
      return Page { matches, more: true }
    }

    bytes += row.record.json().size
    @after = row.id
    matches.push(Match { key: row.key, peer_rows, id: row.id, record: row.record })
  }

  Page { matches, more: false }
}
