// A peer with one row of 100 bytes for each of its keys, which have 9 bytes.
fn peer_with(keys: Count, sampled: Size) -> Summary {
  sample = Set.of(List.filled_by(sampled, i => JoinKey.of("{i}") else panic("it's short")))
  Summary { rows: keys, row_bytes: 100 * keys, keys, key_bytes: 9 * keys, sample }
}

fn Plan.senders(self) -> List<Side> { @filters.map(filter => filter.sender) }

test "a few small rows are sent whole, which saves a round" {
  plan = propose(peer_with(5, 5), 30_000, 1)
  expect plan.method == :rows and plan.shared_keys == 1
  expect (plan.costs.rows, plan.costs.keys) == (500 + 1_500, 70 + 2 * 1_500)
}

test "exact keys win when there are few, or when a filter would rule out little" {
  expect propose(peer_with(100, 50), 1_000_000, 1).method == :keys
  expect propose(peer_with(100_000, 200), 1_000_000, 200).method == :keys
}

test "a filter wins when few keys are shared, and the smaller side sends the first" {
  small_node = propose(peer_with(1_000_000, 200), 500, 0)
  expect small_node.method == :bloom and small_node.senders() == [:node]

  small_peer = propose(peer_with(2_000, 200), 1_000_000, 10)
  expect small_peer.method == :bloom and small_peer.senders() == [:peer, :node]
}

test "two large sides take several rounds" {
  plan = propose(peer_with(1_000_000, 1_000), 1_000_000, 1)
  expect plan.method == :bloom and plan.senders() == [:peer, :node, :peer, :node]
  expect plan.costs.bloom is some(cost) and cost < plan.costs.keys / 10
}

test "no filter is planned that would be too large to send" {
  plan = propose(peer_with(1_000_000_000, 0), 20_000_000, 0)
  expect plan.method == :keys and plan.costs.bloom is none and plan.filters.is_empty()
}

test "an empty side needs no special plan" {
  expect propose(peer_with(0, 0), 1_000, 0).method == :keys
  expect propose(peer_with(50_000, 0), 0, 0).senders() == [:node]
}

test "any summary gets a plan" (peer: Summary, node_keys: u32, hits: u8) {
  plan = propose(peer, node_keys, min(Int(hits), peer.sample.size))
  expect plan.shared_keys <= min(peer.keys, Int(node_keys))
  expect plan.senders().last() != some(:peer)
}
