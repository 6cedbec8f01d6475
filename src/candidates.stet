// The keys of a register that the peer may still share, as its filters rule the others out. They're
// held only as fingerprints, so being a candidate leads to no key and no record.
import ./bloom { Filter, Fingerprint, Hashes }
import ./registers { Snapshot }
import ./values { JoinKey, RowId }

pub type Candidates { left: List<Fingerprint> }

pub fn Candidates.new(snapshot: Snapshot) -> Candidates {
  Candidates { left: snapshot.fingerprints() }
}

pub spec fn Candidates.has(self, key: JoinKey) -> Bool { @left.has(bloom.fingerprint(key)) }

pub fn Candidates.count(self) -> Size { @left.size }

pub fn Candidates.narrowed(self, filter: Filter) -> Candidates {
  claim every key: JoinKey {
    result.has(key) == (@has(key) and filter.passes(bloom.fingerprint(key)))
  }

  Candidates { left: @left.filter(key => filter.passes(key)) }
}

// Returns the filter by which the peer narrows its own keys.
pub fn Candidates.to_filter(self, hashes: Hashes, seed: u32) -> Filter {
  Filter.holding(@left, hashes, seed)
}

// Whatever the rounds, a key that the register has, and that each of the peer's filters passes,
// stays a candidate. Each of the node's filters then passes it, so the peer goes on to confirm it.
pub proof fn no_shared_key_is_lost(
  snapshot: Snapshot,
  id: RowId,
  key: JoinKey,
  round: Candidates,
  theirs: Filter,
  hashes: Hashes,
  seed: u32,
) {
  spec print = bloom.fingerprint(key)

  claim if snapshot.key_of(id) == key { Candidates(snapshot).left.has(print) }
  claim if round.left.has(print) and theirs.passes(print) { round.narrowed(theirs).left.has(print) }
  claim if round.left.has(print) { round.to_filter(hashes, seed).passes(print) }
}
