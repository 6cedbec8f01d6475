// The registers that this node holds, who may join against each, and for which fields.
part privacy

import server/store
import ./bloom
import ./refusal { Refusal }
import ./selection { Fields, Selection, agree_on, other_fields_are_ignored }
import ./values { Caller, JoinKey, Name, Record, Row, RowId }

data Header {
  partners: List<Caller> = [],
  version: Int = 0,
  key_count: Size = 0,
  allows_filters: Bool = true,
}

data StoredRow { key: JoinKey, record: Text }
data RowIndexes { key: store.Index<(Name, JoinKey)> }

RowIndexes is store.Indexes<(Name, RowId), StoredRow> {
  fn add_keys(edit self, place: (Name, RowId), row: StoredRow) { @key.add((place.0, row.key)) }
}

type RowTable = store.Table<(Name, RowId), StoredRow, store.InMemory, RowIndexes>

pub type Registers {
  headers: store.Table<Name, Header> = store.Table(),
  rows: RowTable = store.Table(),
  grants: store.Table<(Name, Caller), Fields> = store.Table(),
}

pub Registers is store.Tables

pub fn Registers.new() -> Registers { Registers {} }

pub fn Registers.is_shared_with(self, register: Name, peer: Caller) -> Bool {
  @headers.get(register) is some(header) and header.partners.has(peer)
}

pub fn Registers.has_filters_off(self, register: Name) -> Bool {
  @headers.get(register) is some(header) and not header.allows_filters
}

// Returns none if every field is allowed.
pub fn Registers.grant_of(self, register: Name, peer: Caller) -> Fields? {
  @grants.get((register, peer))
}

// Whether every other register has the partners, the setting, the version and the rows that it had.
spec fn Registers.keeps_others(self, register: Name, before: Registers) -> Bool {
  every other: Name {
    other == register
      or (identical(@headers.row(other), before.headers.row(other)) and every id: RowId {
        identical(@rows.row((other, id)), before.rows.row((other, id)))
      })
  }
}

// Replaces a register's partners, and creates the register if it's new. `filters` turns them on or
// off, and none leaves them as they are.
pub fn Registers.share(edit self, register: Name, partners: List<Caller>, filters: Bool? = none) {
  claim every peer: Caller { @is_shared_with(register, peer) == partners.has(peer) }
  claim @has_filters_off(register)
    == if filters is some(are_on) { not are_on } else { (old self).has_filters_off(register) }
  claim @keeps_others(register, old self)
  claim identical(@rows, old @rows) and identical(@grants, old @grants)
  claim @headers.row(register)?.version == ((old self).headers.row(register)?.version else 0)

  var header = @headers.get(register) else Header {}
  header.partners = partners
  if filters is some(are_on) { header.allows_filters = are_on }
  @headers.put(register, header)
}

// Replaces the fields that a caller may use whenever it's a partner. None lifts its grant.
pub fn Registers.grant(edit self, register: Name, partner: Caller, fields: Fields?) {
  claim succeeds == (old @headers.row(register) is not none)
  claim if succeeds { identical(@grant_of(register, partner), fields) }
  claim @grants.differs_only_at(old @grants, (register, partner))
  claim identical(@headers, old @headers) and identical(@rows, old @rows)

  if not @headers.has(register) { fail Refusal.no_register }
  if fields is some(granted) {
    @grants.put((register, partner), granted)
  } else {
    @grants.remove((register, partner))
  }
}

// Removes some rows and then puts others, and returns the register's new version.
pub fn Registers.update(edit self, register: Name, remove: [RowId], put: [Row]) -> Int {
  claim @keeps_others(register, old self)
  claim every peer: Caller {
    @is_shared_with(register, peer) == (old self).is_shared_with(register, peer)
  }

  claim @has_filters_off(register) == (old self).has_filters_off(register)
  claim identical(@grants, old @grants)

  // No two states of a register's rows have the same version.
  claim if succeeds {
    (old self).headers.row(register)?.version == result - 1
      and @headers.row(register)?.version == result
  }

  // Each row that's put is stored as it was given, unless a later one has its id.
  claim if succeeds {
    every i, row in put {
      @stores(register, row) or any later in i + 1..put.size { put[later].id == row.id }
    }
  }

  // Any other row is gone if it was removed, and is otherwise as it was.
  claim if succeeds {
    every id: RowId {
      if every row in put { row.id != id } {
        @rows.row((register, id))
          == if remove.has(id) { none } else { (old @rows).row((register, id)) }
      }
    }
  }

  var header = @headers.get(register) else fail Refusal.no_register
  for id in remove { @remove_row(register, edit header, id) }

  for row in put {
    @remove_row(register, edit header, row.id)
    if not has_key(@rows, register, row.key) { header.key_count += 1 }
    @rows.insert((register, row.id), StoredRow { key: row.key, record: row.record.text() })
  }

  header.version += 1
  @headers.put(register, header)
  header.version
}

spec fn Registers.stores(self, register: Name, row: Row) -> Bool {
  @rows.row((register, row.id)) is some(stored)
    and stored.key == row.key
    and stored.record == row.record.text()
}

fn Registers.remove_row(edit self, register: Name, edit header: Header, id: RowId) {
  row = @rows.get((register, id)) else return
  @rows.remove((register, id))
  if not has_key(@rows, register, row.key) { header.key_count -= 1 }
}

fn has_key(rows: RowTable, register: Name, key: JoinKey) -> Bool {
  rows.count_by(it => it.key, (register, key)) > 0
}

// ## Snapshots

// One version of one register as one join sees it, which no method changes. Its table shares memory
// with the live one, but it keeps each page of rows that has been edited since, in any register.
pub type Snapshot {
  pub readonly register: Name,
  pub readonly version: Int,
  pub readonly key_count: Size,
  pub readonly allows_filters: Bool,  // This is for the proposal. The gate decides later rounds.
  pub readonly selection: Selection,
  rows: Frozen<RowTable>,
}

// A peer can't tell a register that doesn't exist from one that isn't shared with it.
pub fn Registers.snapshot_for(
  self,
  register: Name,
  peer: Caller,
  asked: Selection = Selection {},
) -> Snapshot {
  spec granted = @grant_of(register, peer)
  claim if not @is_shared_with(register, peer) {
    fails Refusal.no_register
  } else if not asked.under(granted).is_covered_by(granted) {
    fails Refusal.no_field
  } else {
    succeeds
      and identical(result.selection.fields, asked.fields else granted)
      and identical(result.selection.conditions, asked.conditions)
  }

  // It has the register's version, count of keys, setting and rows as they are now.
  claim if succeeds {
    result.register == register
      and @headers.row(register)?.version == result.version
      and @headers.row(register)?.key_count == result.key_count
      and result.allows_filters == not @has_filters_off(register)
      and identical(result.rows.value, @rows)
  }

  if not @is_shared_with(register, peer) { fail Refusal.no_register }
  header = @headers.get(register) else panic("a register that's shared has a header")
  grant = @grant_of(register, peer)
  selection = asked.under(grant)
  if not selection.is_covered_by(grant) { fail Refusal.no_field }

  Snapshot {
    register,
    version: header.version,
    key_count: header.key_count,
    allows_filters: header.allows_filters,
    selection,
    rows: Frozen.of(copy @rows),
  }
}

// The key of the row that has this id, if there is one.
pub spec fn Snapshot.key_of(self, id: RowId) -> JoinKey? { @rows.row((@register, id))?.key }

// The same, if that row meets the join's conditions.
pub spec fn Snapshot.selected_key_of(self, id: RowId) -> JoinKey? {
  row = try @rows.row((@register, id))
  if @selection.is_met_by(row.record) { row.key } else { none }
}

// Whether the register has a row with this id and this key, whose record is trimmed to this one.
pub spec fn Snapshot.holds(self, id: RowId, key: JoinKey, record: Record) -> Bool {
  @rows.row((@register, id)) is some(row)
    and row.key == key
    and @selection.trim(row.record) returns _
    and identical(@selection.trim(row.record), record)
}

pub fn Snapshot.row_count(self) -> Int { @rows.count_under(@register) }

type RowMap = SpecMap<(Name, RowId), StoredRow>

// The rows that the index has under this key.
spec fn Snapshot.indexed_under(self, key: JoinKey) -> RowMap {
  @rows.rows_with(it => it.key, (@register, key))
}

// How many of the register's rows have this key. The store stops counting at 2^50.
pub spec fn Snapshot.stored_with(self, key: JoinKey) -> Int {
  min(@indexed_under(key).size(), 1 << 50)
}

pub fn Snapshot.count_with(self, key: JoinKey) -> Int {
  claim result == @stored_with(key)
  claim (result > 0) == any id: RowId { @key_of(id) == key }

  // The rows that it counts are this register's rows with that key, and no others.
  claim every register: Name {
    every id: RowId {
      @indexed_under(key).has((register, id)) == (register == @register and @key_of(id) == key)
    }
  }

  @rows.count_by(it => it.key, (@register, key))
}

// The rows that have this key and meet the join's conditions.
spec fn Snapshot.selected_under(self, key: JoinKey) -> RowMap {
  @indexed_under(key).filter((_, row) => @selection.is_met_by(row.record))
}

pub spec fn Snapshot.selected_with(self, key: JoinKey) -> Int {
  if @selection.has_conditions() { @selected_under(key).size() } else { @stored_with(key) }
}

// With conditions, this reads each record that has the key.
pub fn Snapshot.count_selected(self, key: JoinKey) -> Int {
  claim result == @selected_with(key)
  claim (result > 0) == any id: RowId { @selected_key_of(id) == key }

  // The rows that it counts are this register's matches for that key, and no others.
  claim every place: (Name, RowId) {
    @selected_under(key).has(place) == (place.0 == @register and @selected_key_of(place.1) == key)
  }

  if not @selection.has_conditions() { return @count_with(key) }

  var count = 0
  spec var uncounted = @selected_under(key)
  for found in @rows.all_with_key(it => it.key, (@register, key)) {
    invariant count + uncounted.size() == @selected_under(key).size()
    invariant every place: (Name, RowId) {
      uncounted.has(place) == (@selected_under(key).has(place) and _rest.rows_left().has(place))
    }

    if found.read(stored => @selection.is_met_by(stored.record)) { count += 1 }
    spec uncounted = uncounted.without(found.key())
  }

  prove if uncounted.keys().first() is some(place) { uncounted.has(place) }
  prove uncounted.size() == 0
  prove if @selected_under(key).keys().first() is some(place) { @selected_key_of(place.1) == key }
  prove every id: RowId {
    @selected_under(key).has((@register, id)) == (@selected_key_of(id) == key)
  }

  count
}

pub spec fn follows(id: RowId, after: RowId?) -> Bool {
  if after is some(latest) { latest < id } else { true }
}

// Returns the next row that has this key and meets the join's conditions, in the order of ids. Its
// record has just the join's fields.
pub fn Snapshot.next_with(self, key: JoinKey, after: RowId?) -> Row? {
  claim if result is some(row) { row.key == key and @selected_key_of(row.id) == key }
  claim if result is some(row) { follows(row.id, after) and @holds(row.id, key, row.record) }

  // It skips no row, and is none only if there are no more.
  claim every id: RowId {
    if @selected_key_of(id) == key and follows(id, after) { result is some(row) and row.id <= id }
  }

  start: (Name, RowId)? = after.map(id => (@register, id))
  walk = @rows.all_with_key(it => it.key, (@register, key)).after(start)

  // The walk still has every later row. The prover sees that only once it looks inside `row`.
  spec ahead = walk.plan.rows
  prove every id: RowId {
    if @key_of(id) == key and follows(id, after) { ahead.has((@register, id)) }
  } by {
    unfold @rows.row((@register, id)) 2
  }

  for found in walk {
    stored = found.value()
    if not @selection.is_met_by(stored.record) { continue }
    return Row { id: found.key().1, key: stored.key, record: @selection.trim(stored.record) }
  }

  none
}

spec fn Snapshot.has_key_with(self, print: bloom.Fingerprint) -> Bool {
  any id: RowId { @key_of(id) is some(key) and bloom.fingerprint(key) == print }
}

// Returns one fingerprint for each distinct key. This visits every row.
pub fn Snapshot.fingerprints(self) -> List<bloom.Fingerprint> {
  claim every id: RowId {
    if @key_of(id) is some(key) { result.has(bloom.fingerprint(key)) }
  }

  claim every print in result { @has_key_with(print) }

  var found = List<bloom.Fingerprint>(), previous: JoinKey? = none
  for row in @rows.all_by(it => it.key).under(@register) {
    invariant every print in found { @has_key_with(print) }
    invariant if previous is some(latest) { found.has(bloom.fingerprint(latest)) }
    invariant every id: RowId {
      if @key_of(id) is some(held) {
        _rest.rows_left().has((@register, id)) or found.has(bloom.fingerprint(held))
      }
    }

    // Copying the row would let a peer tell how large the records are by timing this scan.
    key = row.read(stored => stored.key)
    if previous == key { continue }
    found.push(bloom.fingerprint(key))
    previous = key
  }

  found
}
