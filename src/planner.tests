// A peer with one row of 100 bytes for each of its keys, which have 9 bytes.
fn peer_with(keys: Count, sampled: Size) -> Summary {
  sample = Set.of(List.filled_by(sampled, i => JoinKey.of("{i}") else panic("it's short")))
  Summary { rows: keys, row_bytes: 100 * keys, keys, key_bytes: 9 * keys, sample }
}

fn Plan.senders(self) -> List<Side> { @filters.map(filter => filter.sender) }

test "a few small rows are sent whole, which saves a round" {
  plan = propose(peer_with(5, 5), 30_000, 1)
  expect plan.method == :rows and plan.shared_keys == 1
  expect (plan.costs.rows, plan.costs.keys) == (500 + 1_500, 70 + 2 * 1_500)
}

test "exact keys win when there are few, or when a filter would rule out little" {
  expect propose(peer_with(100, 50), 1_000_000, 1).method == :keys
  expect propose(peer_with(100_000, 200), 1_000_000, 200).method == :keys
}

test "a filter wins when few keys are shared, and the smaller side sends the first" {
  small_node = propose(peer_with(1_000_000, 200), 500, 0)
  expect small_node.method == :bloom and small_node.senders() == [:node]

  small_peer = propose(peer_with(2_000, 200), 1_000_000, 10)
  expect small_peer.method == :bloom and small_peer.senders() == [:peer, :node]
}

test "two large sides take several rounds" {
  plan = propose(peer_with(1_000_000, 1_000), 1_000_000, 1)
  expect plan.method == :bloom and plan.senders() == [:peer, :node, :peer, :node]
  expect plan.costs.bloom is some(cost) and cost < plan.costs.keys / 10
}

test "no filter is planned that would be too large to send" {
  plan = propose(peer_with(1_000_000_000, 0), 20_000_000, 0)
  expect plan.method == :keys and plan.costs.bloom is none and plan.filters.is_empty()
}

test "an empty side needs no special plan" {
  expect propose(peer_with(0, 0), 1_000, 0).method == :keys
  expect propose(peer_with(50_000, 0), 0, 0).senders() == [:node]
}

test "with filters off, the cheaper of keys and rows is proposed, and keys win a tie" {
  (row_bytes, method) = each((2_899, Method.rows), (2_900, Method.keys), (2_901, Method.keys))
  plan = propose(Summary { ..peer_with(100, 0), row_bytes }, 3, 0, allows_filters: false)
  expect plan.costs == Costs { keys: 4_400, bloom: none, rows: row_bytes + 1_500 }
  expect plan.method == method
}

test "any summary gets a plan" (peer: Summary, node_keys: u32, hits: u8) {
  plan = propose(peer, node_keys, min(Int(hits), peer.sample.size))
  expect plan.shared_keys <= min(peer.keys, Int(node_keys))
  expect plan.senders().last() != some(:peer)
}

// ## Against a plain search
// This takes its numbers from PROTOCOL.md, and none from the planner.

fn plain_cost(filters: [PlannedFilter], peer: Summary, node_keys: Int, shared: Int) -> Int? {
  var theirs: Int = peer.keys, ours = node_keys, moved = 0
  for filter in filters {
    held = if filter.sender == :peer { theirs } else { ours }
    bytes = max((held * filter.hashes * 3).ceil_div(2).ceil_div(8), 1)
    if bytes > 2 * 1_024 * 1_024 { return none }
    moved += 4 * bytes.ceil_div(3)

    edit other = if filter.sender == :peer { ours } else { theirs }
    other = shared + (other - shared) / 2.pow(filter.hashes)
  }

  round_trips = filters.size + theirs.ceil_div(10_000) + 1
  key_size = peer.key_bytes.ceil_div(max(peer.keys, 1))
  moved + theirs * (key_size + `"":1,`.size) + 1_500 * round_trips
}

// Every plan of up to four filters, in which the sides take turns and the node goes last.
fn every_plan() -> List<List<PlannedFilter>> {
  choices: List<Hashes> = [1, 2, 3, 4, 6, 8, 12, 16]
  senders: List<Side> = [:node, :peer, :node, :peer]
  var plans = List<List<PlannedFilter>>(), longest: List<List<PlannedFilter>> = [[]]
  for sender in senders {
    longest =
      longest.flat_map(rest => choices.map(hashes => [PlannedFilter { sender, hashes }] + rest))
    plans.extend(longest)
  }

  plans
}

fn expect_plain_search(peer: Summary, node_keys: Size, hits: Size) {
  plan = propose(peer, node_keys, hits)
  lowest = every_plan()
    .filter_map(each_plan => plain_cost(each_plan, peer, node_keys, plan.shared_keys))
    .min()
  expect plan.costs.bloom == lowest
  if lowest is not none {
    expect plain_cost(plan.filters, peer, node_keys, plan.shared_keys) == lowest
  }

  expect plan.costs.keys == plain_cost([], peer, node_keys, plan.shared_keys)

  messages = max(max(peer.rows.ceil_div(10_000), peer.row_bytes.ceil_div(4 * 1_024 * 1_024)), 1)
  expect plan.costs.rows == peer.row_bytes + 1_500 * messages

  expect propose(peer, node_keys, hits, allows_filters: false) == Plan {
    method: if plan.costs.keys <= plan.costs.rows { :keys } else { :rows },
    costs: Costs { ..plan.costs, bloom: none },
    shared_keys: plan.shared_keys,
    filters: [],
  }
}

test "the costs agree with a plain search, up to the sizes at which no filter fits" {
  keys: Count = each(0, 300, 40_000, 1_000_000, 11_184_810, 1_000_000_000)
  node_keys: Size = each(0, 5_000, 1_000_000, 11_184_810, 11_184_811)
  sampled = min(keys, 200)
  expect_plain_search(peer_with(keys, sampled), node_keys, each(0, sampled / 2, sampled))
}

test "the costs agree with a plain search for any summary" (
  peer: Summary,
  node_keys: u32,
  hits: u8,
) {
  expect_plain_search(peer, node_keys, min(Int(hits), peer.sample.size))
}

test "the estimate of shared keys scales the sample up, and is half without one" {
  expect propose(peer_with(10_000, 0), 1_000_000, 0).shared_keys == 5_000
  expect propose(peer_with(10_098, 98), 1_000_000, 9).shared_keys == 9 + 1_000
  expect propose(peer_with(98, 98), 1_000_000, 9).shared_keys == 9
}

test "exact keys win a tie" {
  expect Costs { keys: 9, bloom: 9, rows: 9 }.cheapest() == :keys
}
