// The keys of a register that the peer may still share, as its filters rule the others out. They're
// held only as fingerprints, so being a candidate leads to no key and no record.
import ./bloom { Filter, Fingerprint, Hashes }
import ./registers { Snapshot }
import ./values { JoinKey }

pub type Candidates { left: List<Fingerprint> }

pub fn Candidates.new(snapshot: Snapshot) -> Candidates {
  Candidates { left: snapshot.fingerprints() }
}

pub spec fn Candidates.has(self, key: JoinKey) -> Bool { @left.has(bloom.fingerprint(key)) }

pub fn Candidates.count(self) -> Size { @left.size }

pub fn Candidates.narrowed(self, filter: Filter) -> Candidates {
  claim every key: JoinKey {
    result.has(key) == (@has(key) and filter.passes(bloom.fingerprint(key)))
  }

  Candidates { left: @left.filter(key => filter.passes(key)) }
}

// Returns the filter by which the peer narrows its own keys.
pub fn Candidates.to_filter(self, hashes: Hashes, seed: u32) -> Filter {
  Filter.holding(@left, hashes, seed)
}
