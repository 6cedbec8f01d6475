// Proves that what a peer may not see makes no difference to anything that is read for it. Nothing
// calls this code. The proofs change one row or header, and any larger difference is a series of
// those.
part of registers

// Every way to read a snapshot. Add a case for each new one.
pub type Question =
  | sizes
  | allows_filters
  | count_with(JoinKey)
  | count_selected(JoinKey)
  | next_with(JoinKey, RowId?)
  | has_fingerprint(bloom.Fingerprint)

type Answer =
  | sizes(version: Int, keys: Int, rows: Int)
  | allows_filters(Bool)
  | count_with(Int)
  | count_selected(Int)
  | next_with(Row?)
  | has_fingerprint(Bool)
  | refused(Refusal)

inline fn Registers.answer(
  self,
  peer: Caller,
  register: Name,
  selection: Selection,
  question: Question,
) -> Answer {
  snapshot = @snapshot_for(register, peer, selection) catch refusal { return :refused(refusal) }
  match question {
    :sizes => :sizes(snapshot.version, snapshot.key_count, snapshot.row_count())
    :allows_filters => :allows_filters(snapshot.allows_filters)
    :count_with(key) => :count_with(snapshot.count_with(key))
    :count_selected(key) => :count_selected(snapshot.count_selected(key))
    :next_with(key, after) => :next_with(snapshot.next_with(key, after))
    :has_fingerprint(print) => :has_fingerprint(snapshot.fingerprints().has(print))
  }
}

// What a record holds shows only in `count_selected` and `next_with` for its own key, which are
// only ever asked about keys that the peer named.
pub fn unmatched_record_is_hidden(
  edit registers: Registers,
  peer: Caller,
  asked: Name,
  selection: Selection,
  question: Question,
  register: Name,
  id: RowId,
  other_record: Text,
) -> ProofOnly<Bool> fails nothing {
  claim result

  key = registers.rows.get((register, id))?.key else return proof_only(true)
  if register == asked
      and question is :count_selected(named) | :next_with(named, _)
      and named == key {
    return proof_only(true)
  }

  before = registers.answer(peer, asked, selection, question)
  registers.rows.put((register, id), StoredRow { key, record: other_record })
  after = registers.answer(peer, asked, selection, question)
  proof_only(identical(before, after))
}

// Adding, changing or removing a row of a register that isn't shared with the peer shows nowhere.
pub fn unshared_row_is_hidden(
  edit registers: Registers,
  peer: Caller,
  asked: Name,
  selection: Selection,
  question: Question,
  register: Name,
  id: RowId,
  row: (JoinKey, Text)?,
) -> ProofOnly<Bool> fails nothing {
  claim result

  if registers.headers.get(register) is some(header) and header.partners.has(peer) {
    return proof_only(true)
  }

  before = registers.answer(peer, asked, selection, question)
  if row is some((key, record)) {
    registers.rows.put((register, id), StoredRow { key, record })
  } else {
    registers.rows.remove((register, id))
  }

  after = registers.answer(peer, asked, selection, question)
  proof_only(identical(before, after))
}

// Nor does whether such a register exists, or its version, its count of keys, its setting for
// filters or its other partners.
pub fn unshared_register_is_hidden(
  edit registers: Registers,
  peer: Caller,
  asked: Name,
  selection: Selection,
  question: Question,
  register: Name,
  partners: List<Caller>,
  version: Int,
  key_count: Size,
  allows_filters: Bool,
) -> ProofOnly<Bool> fails nothing {
  claim result

  if partners.has(peer)
      or (registers.headers.get(register) is some(header) and header.partners.has(peer)) {
    return proof_only(true)
  }

  before = registers.answer(peer, asked, selection, question)
  registers.headers.put(register, Header { partners, version, key_count, allows_filters })
  after = registers.answer(peer, asked, selection, question)
  proof_only(identical(before, after))
}
