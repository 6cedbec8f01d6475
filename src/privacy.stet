// Proves that what a peer may not see makes no difference to anything that is read for it. Nothing
// calls this code. The proofs change one row or header, and any larger difference is a series of
// those.
part of registers

// Every way to read a snapshot. Add a case for each new one.
pub type Question =
  | sizes
  | allows_filters
  | count_with(JoinKey)
  | count_selected(JoinKey)
  | next_with(JoinKey, RowId?)
  | has_fingerprint(bloom.Fingerprint)

type Answer =
  | sizes(version: Int, keys: Int, rows: Int)
  | allows_filters(Bool)
  | count_with(Int)
  | count_selected(Int)
  | next_with(Row?)
  | has_fingerprint(Bool)
  | refused(Refusal)

inline fn Registers.answer(
  self,
  peer: Caller,
  register: Name,
  selection: Selection,
  question: Question,
) -> Answer {
  snapshot = @snapshot_for(register, peer, selection) catch refusal { return :refused(refusal) }
  match question {
    :sizes => :sizes(snapshot.version, snapshot.key_count, snapshot.row_count())
    :allows_filters => :allows_filters(snapshot.allows_filters)
    :count_with(key) => :count_with(snapshot.count_with(key))
    :count_selected(key) => :count_selected(snapshot.count_selected(key))
    :next_with(key, after) => :next_with(snapshot.next_with(key, after))
    :has_fingerprint(print) => :has_fingerprint(snapshot.fingerprints().has(print))
  }
}

// The prover needs telling that the same matching rows make the same count.
proof fn counts_follow_rows(
  one: Registers,
  other: Registers,
  peer: Caller,
  asked: Name,
  selection: Selection,
  question: Question,
) {
  claim if question is :count_selected(key)
      and one.snapshot_for(asked, peer, selection) returns before
      and other.snapshot_for(asked, peer, selection) returns after
      and have_same_places(before.selected_under(key), after.selected_under(key)) {
    before.selected_under(key).size() == after.selected_under(key).size()
  }

  if question is :count_selected(key)
      and one.snapshot_for(asked, peer, selection) returns before
      and other.snapshot_for(asked, peer, selection) returns after {
    same_places_same_size(before.selected_under(key), after.selected_under(key))
  }
}

spec fn have_same_places(one: RowMap, other: RowMap) -> Bool {
  every place: (Name, RowId) { one.has(place) == other.has(place) }
}

proof fn same_places_same_size(one: RowMap, other: RowMap) {
  decreases one.size()
  claim if have_same_places(one, other) { one.size() == other.size() }

  if one.keys().first() is some(place) {
    same_places_same_size(one.without(place), other.without(place))
  }
}

// What a record holds shows only in `count_selected` and `next_with` for its own key, which are
// only ever asked about keys that the peer named, in its sample or in a batch.
pub fn record_of_unnamed_key_is_hidden(
  edit registers: Registers,
  peer: Caller,
  asked: Name,
  selection: Selection,
  question: Question,
  register: Name,
  id: RowId,
  other_record: Text,
) -> ProofOnly<Bool> fails nothing {
  claim result

  key = registers.rows.get((register, id))?.key else return proof_only(true)
  if register == asked
      and question is :count_selected(named) | :next_with(named, _)
      and named == key {
    return proof_only(true)
  }

  before = registers.answer(peer, asked, selection, question)
  registers.rows.put((register, id), StoredRow { key, record: other_record })
  proof counts_follow_rows(old registers, registers, peer, asked, selection, question)
  after = registers.answer(peer, asked, selection, question)
  proof_only(identical(before, after))
}

// Adding, changing or removing a record's members outside the peer's grant shows nowhere.
pub fn ungranted_field_is_hidden(
  edit registers: Registers,
  peer: Caller,
  asked: Name,
  selection: Selection,
  question: Question,
  id: RowId,
  other_record: Text,
) -> ProofOnly<Bool> fails nothing {
  claim result

  granted = registers.grant_of(asked, peer) else return proof_only(true)
  row = registers.rows.get((asked, id)) else return proof_only(true)
  if not agree_on(granted, row.record, other_record) { return proof_only(true) }
  proof other_fields_are_ignored(selection.under(granted), granted, row.record, other_record)

  before = registers.answer(peer, asked, selection, question)
  registers.rows.put((asked, id), StoredRow { key: row.key, record: other_record })
  proof counts_follow_rows(old registers, registers, peer, asked, selection, question)
  after = registers.answer(peer, asked, selection, question)
  proof_only(identical(before, after))
}

// Adding, changing or removing a row of a register that isn't shared with the peer shows nowhere.
pub fn unshared_row_is_hidden(
  edit registers: Registers,
  peer: Caller,
  asked: Name,
  selection: Selection,
  question: Question,
  register: Name,
  id: RowId,
  row: (JoinKey, Text)?,
) -> ProofOnly<Bool> fails nothing {
  claim result

  if registers.headers.get(register) is some(header) and header.partners.has(peer) {
    return proof_only(true)
  }

  before = registers.answer(peer, asked, selection, question)
  if row is some((key, record)) {
    registers.rows.put((register, id), StoredRow { key, record })
  } else {
    registers.rows.remove((register, id))
  }

  proof counts_follow_rows(old registers, registers, peer, asked, selection, question)
  after = registers.answer(peer, asked, selection, question)
  proof_only(identical(before, after))
}

// Nor does whether such a register exists, or its version, its count of keys, its setting for
// filters or its other partners.
pub fn unshared_register_is_hidden(
  edit registers: Registers,
  peer: Caller,
  asked: Name,
  selection: Selection,
  question: Question,
  register: Name,
  partners: List<Caller>,
  version: Int,
  key_count: Size,
  allows_filters: Bool,
) -> ProofOnly<Bool> fails nothing {
  claim result

  if partners.has(peer)
      or (registers.headers.get(register) is some(header) and header.partners.has(peer)) {
    return proof_only(true)
  }

  before = registers.answer(peer, asked, selection, question)
  registers.headers.put(register, Header { partners, version, key_count, allows_filters })
  after = registers.answer(peer, asked, selection, question)
  proof_only(identical(before, after))
}
