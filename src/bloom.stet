// Bloom filters of keys. Peers build and test these too, so the hashing is part of the protocol.
import sha256
import splitmix

pub const max_hashes = 16
pub const max_bytes = 2 << 20

pub type Hashes = Int where 1 <= it <= max_hashes

// All that a filter needs to know of a key. Two keys that share one only make a false positive.
pub type Fingerprint = u64

pub fn fingerprint(key: Str) -> Fingerprint {
  sha256.sha256(key).be64(0) else panic("a digest has 32 bytes")
}

pub data Filter { seed: u32, hashes: Hashes, bits: List<u8> }
  where 1 <= bits.size <= max_bytes, "must have 1 byte to 2 MiB of bits"

// With 1.5 bits for each key and hash, about half of the bits are set, so each hash halves the
// false positives.
pub fn bytes_for(keys: Size, hashes: Hashes) -> Int { max((keys * hashes * 3).ceil_div(16), 1) }

// A filter that would be too large to send is made coarser, which only adds false positives.
pub fn Filter.holding(keys: [Fingerprint], wanted_hashes: Hashes, seed: u32) -> Filter {
  // A filter has no false negatives.
  claim every key in keys { result.passes(key) }
  claim result.seed == seed and result.hashes <= wanted_hashes

  var hashes = wanted_hashes
  while hashes > 1 and bytes_for(keys.size, hashes) > max_bytes { hashes -= 1 }

  size = min(bytes_for(keys.size, hashes), max_bytes)
  var filter = Filter { seed, hashes, bits: List.filled(size, u8(0)) }
  for key in keys { filter.add(key) }
  filter
}

fn Filter.add(edit self, key: Fingerprint) {
  claim @passes(key)
  claim every other: Fingerprint {
    if (old self).passes(other) { @passes(other) }
  }

  for hash in 0..@hashes { set_bit(edit @bits, position(key, @seed, hash, @bits.size)) }
}

pub fn Filter.passes(self, key: Fingerprint) -> Bool {
  every hash in 0..@hashes { has_bit(@bits, position(key, @seed, hash, @bits.size)) }
}

// No two seeds share a hash, so a false positive in one round is no likelier in the next.
fn position(key: Fingerprint, seed: u32, hash: Int, byte_count: Int) -> Size {
  require 0 <= hash < max_hashes, 1 <= byte_count <= max_bytes
  claim result < 8 * byte_count

  step = u64(Int(seed) * max_hashes + hash)
  Int(splitmix.mix(key +% step *% splitmix.increment) % u64(byte_count * 8))
}

fn has_bit(bits: [u8], at: Size) -> Bool { ((bits[at / 8] >> (at % 8)) & 1) == 1 }

fn set_bit(edit bits: [u8], at: Size) {
  claim every i in 0..8 * bits.size { has_bit(bits, i) == (i == at or has_bit(old bits, i)) }

  bits[at / 8] |= u8(1) << (at % 8)
}
