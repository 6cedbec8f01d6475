import codec

// The expected bits come from a separate implementation, in Python.
test "a filter has the bits that the protocol says" {
  filter = Filter.holding([fingerprint("pikk-1"), fingerprint("õie-4")], 8, 7)
  expect codec.base64(filter.bits) == "J7NR"
}

test "a filter passes each of its keys" (keys: List<Fingerprint>, hashes: Hashes, seed: u32) {
  filter = Filter.holding(keys, hashes, seed)
  expect keys.all(key => filter.passes(key))
}

test "each hash halves the false positives, and another seed lets other ones through" {
  keys = List.filled_by(1_000, i => fingerprint("held-{i}"))
  var strangers = List.filled_by(8_000, i => fingerprint("other-{i}"))

  first = Filter.holding(keys, 3, 1)
  strangers.retain(key => first.passes(key))
  expect 750 <= strangers.size <= 1_100

  second = Filter.holding(keys, 3, 2)
  strangers.retain(key => second.passes(key))
  expect 70 <= strangers.size <= 150
}

test "a filter of too many keys gives up hashes until it fits" {
  set_time_limit(120s)
  filter = Filter.holding(List.filled_by(700_000, i => u64(i)), 16, 1)
  expect filter.hashes == 15 and filter.passes(699_999)
}
