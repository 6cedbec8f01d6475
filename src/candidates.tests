import ./samples { row, snapshot_of }

test "a repeated key is one candidate, and a filter rules out the keys that aren't in it" {
  all = Candidates(snapshot_of([row("1", "pikk"), row("2", "lai"), row("3", "pikk")]))
  expect all.count() == 2

  left = all.narrowed(Filter.holding([bloom.fingerprint("pikk")], 16, 1))
  expect left.count() == 1
  expect left.to_filter(16, 2).passes(bloom.fingerprint("pikk"))
  expect not left.to_filter(16, 2).passes(bloom.fingerprint("lai"))
}
