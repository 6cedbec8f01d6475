// Estimates what each method of joining would cost, and picks the cheapest. A cost is the bytes
// that move before the matches do, since the matches are the same for every method.
import ./bloom { Hashes }
import ./values { Count, JoinKey, max_batch, max_key_bytes, max_line_bytes }

const round_cost = 1_500  // Each round trip counts as one full packet.
const key_overhead = 5    // the quotes, the colon, the count and the comma in `"key":1,`

// The plans that are tried. More filters or finer steps save very little.
const max_filters = 4
const hash_choices: List<Hashes> = [1, 2, 3, 4, 6, 8, 12, 16]

type ByteCount = Int where 0 <= it <= 1_000_000_000_000_000

// What a peer says about its side of the join.
pub data Summary {
  rows: Count,
  row_bytes: ByteCount,
  keys: Count,                   // how many distinct keys the rows have
  key_bytes: ByteCount,          // the size of those keys together
  sample: Set<JoinKey> = Set(),  // some of those keys, chosen at random
}
  where sample.size <= keys <= rows and keys <= key_bytes <= keys * max_key_bytes,
    "has counts that contradict each other",
    sample.size <= max_batch, "may sample at most 10,000 keys"

pub type Method = keys | bloom | rows
pub type Side = peer | node

pub data PlannedFilter { sender: Side, hashes: Hashes }

// `bloom` is none if filters are off, or if every plan needs one that's too large to send.
pub data Costs { keys: Int, bloom: Int?, rows: Int }

spec fn Costs.of(self, method: Method) -> Int? {
  match method {
    :keys => @keys
    :bloom => @bloom
    :rows => @rows
  }
}

pub data Plan {
  method: Method,
  costs: Costs,
  shared_keys: Int,              // an estimate
  filters: List<PlannedFilter>,  // the rounds that `costs.bloom` is for
}

// `sample_hits` is how many of the sampled keys the register has.
pub fn propose(
  peer: Summary,
  node_keys: Size,
  sample_hits: Size,
  allows_filters: Bool = true,
) -> Plan {
  require sample_hits <= peer.sample.size

  // The proposed method has a cost, and no method's is lower.
  claim result.costs.of(result.method) is some(lowest) and every method: Method {
    if result.costs.of(method) is some(cost) { lowest <= cost }
  }

  // Exact keys win a tie.
  claim if result.costs.of(result.method) == result.costs.keys { result.method == :keys }

  // The cost of `bloom` is that of the filters that are listed, and there are none without it.
  claim if result.costs.bloom is some(cost) {
    is_allowed(result.filters)
      and cost_of(result.filters, peer, peer.keys, node_keys, result.shared_keys) == cost
  } else {
    result.filters.is_empty()
  }

  // A peer is never advised to use filters that it would be refused.
  claim if not allows_filters {
    result.method != :bloom and result.costs.bloom is none and result.filters.is_empty()
  }

  // With filters on, no other allowed plan costs less, and `bloom` is left out only if none fits.
  claim every other: List<PlannedFilter> {
    if allows_filters
        and is_allowed(other)
        and cost_of(other, peer, peer.keys, node_keys, result.shared_keys) is some(cost) {
      result.costs.bloom is some(lowest) and lowest <= cost
    }
  }

  // Exact keys cost what a plan with no filters would.
  claim cost_of([], peer, peer.keys, node_keys, result.shared_keys) == result.costs.keys
  claim result.costs.rows >= peer.row_bytes + round_cost
  claim min(sample_hits, node_keys) <= result.shared_keys <= min(peer.keys, node_keys)

  shared = estimate_shared(peer, node_keys, sample_hits)
  left = KeysLeft { peer: peer.keys, node: node_keys, shared }
  best = if allows_filters { best_exchange(peer, left) } else { none }
  costs = Costs { keys: keys_cost(peer, peer.keys), bloom: best?.cost, rows: rows_cost(peer) }
  Plan { method: costs.cheapest(), costs, shared_keys: shared, filters: best?.filters else [] }
}

// Turning filters off changes none of a plan's other numbers.
pub proof fn other_numbers_ignore_filters(peer: Summary, node_keys: Size, sample_hits: Size) {
  require sample_hits <= peer.sample.size

  spec on = propose(peer, node_keys, sample_hits, true)
  spec off = propose(peer, node_keys, sample_hits, false)
  claim on.costs.keys == off.costs.keys
    and on.costs.rows == off.costs.rows
    and on.shared_keys == off.shared_keys
}

// A filter reveals more of the register, and whole rows more of the peer, so neither wins a tie
// with exact keys.
fn Costs.cheapest(self) -> Method {
  if @bloom is some(cost) and cost < min(@keys, @rows) { return :bloom }
  if @rows < @keys { :rows } else { :keys }
}

// Scales the sample up by Laplace's rule, so that a small one doesn't predict all or nothing.
fn estimate_shared(peer: Summary, node_keys: Size, hits: Size) -> Size {
  unsampled = peer.keys - peer.sample.size
  min(hits + unsampled * (hits + 1) / (peer.sample.size + 2), node_keys)
}

// The cost of sending `count` of the peer's keys, and then asking for the matches.
fn keys_cost(peer: Summary, count: Size) -> Int {
  key_size = if peer.keys == 0 { 0 } else { peer.key_bytes.ceil_div(peer.keys) }
  count * (key_size + key_overhead) + (count.ceil_div(max_batch) + 1) * round_cost
}

fn rows_cost(peer: Summary) -> Int {
  batches = max(peer.rows.ceil_div(max_batch), peer.row_bytes.ceil_div(max_line_bytes))
  peer.row_bytes + max(batches, 1) * round_cost
}

// ## Planning filters

// How many candidates each side is expected to have at some round, and how many are true matches.
data KeysLeft { peer: Size, node: Size, shared: Size } where shared <= peer, shared <= node

fn KeysLeft.at(self, side: Side) -> Size {
  match side {
    :peer => @peer
    :node => @node
  }
}

fn KeysLeft.after(self, filter: PlannedFilter) -> KeysLeft {
  match filter.sender {
    :peer => KeysLeft { ..self, node: @shared + ((@node - @shared) >> filter.hashes) }
    :node => KeysLeft { ..self, peer: @shared + ((@peer - @shared) >> filter.hashes) }
  }
}

// Some filters, and the cost of those and of confirming the keys that pass them.
data Exchange { filters: List<PlannedFilter>, cost: Int }

fn is_cheaper(cost: Int, best: Exchange?) -> Bool {
  if best is some(exchange) { cost < exchange.cost } else { true }
}

// Finds the best exchange of any number of filters.
fn best_exchange(peer: Summary, left: KeysLeft) -> Exchange? {
  var best: Exchange? = none
  for count in 1..=max_filters {
    invariant every other: List<PlannedFilter> {
      if 1 <= other.size < count
          and takes_turns(other)
          and left.cost_of(other, peer) is some(cost) {
        best is some(exchange) and exchange.cost <= cost
      }
    }

    if cheapest_exchange(peer, left, count) is some(found) and is_cheaper(found.cost, best) {
      best = found
    }
  }

  best
}

// Finds the best exchange of exactly `count` filters. The sides take turns and the node goes last,
// since only its filter cuts down the keys that the peer has to send.
fn cheapest_exchange(peer: Summary, left: KeysLeft, count: Size) -> Exchange? {
  claim if result is some(found) {
    found.filters.size == count
      and takes_turns(found.filters)
      and left.cost_of(found.filters, peer) == found.cost
  }

  claim every other: List<PlannedFilter> {
    if other.size == count and takes_turns(other) and left.cost_of(other, peer) is some(cost) {
      result is some(found) and found.cost <= cost
    }
  }

  if count == 0 {
    return Exchange { filters: [], cost: keys_cost(peer, left.peer) }
  }

  sender: Side = if count % 2 == 1 { :node } else { :peer }
  var best: Exchange? = none
  for tried, hashes in hash_choices {
    invariant if best is some(found) {
      found.filters.size == count
        and takes_turns(found.filters)
        and left.cost_of(found.filters, peer) == found.cost
    }

    invariant every other: List<PlannedFilter> {
      if other.size == count
          and takes_turns(other)
          and hash_choices[..tried].has(other[0].hashes)
          and left.cost_of(other, peer) is some(price) {
        best is some(found) and found.cost <= price
      }
    }

    bytes = bloom.bytes_for(left.at(sender), hashes)
    cost = bytes.ceil_div(3) * 4 + round_cost  // The bits travel as base64.
    if bytes > bloom.max_bytes or not is_cheaper(cost, best) { break }

    filter = PlannedFilter { sender, hashes }

    // allow(may-not-terminate): `count` goes down, from at most `max_filters`.
    rest = cheapest_exchange(peer, left.after(filter), count - 1) else continue
    if is_cheaper(cost + rest.cost, best) {
      best = Exchange { filters: [filter] + rest.filters, cost: cost + rest.cost }
    }
  }

  best
}

// ## What a plan of filters should cost

// The plans that are tried.
spec fn is_allowed(filters: [PlannedFilter]) -> Bool {
  1 <= filters.size <= max_filters and takes_turns(filters)
}

spec fn takes_turns(filters: [PlannedFilter]) -> Bool {
  first = filters.first() else return true
  (first.sender == :node) == (filters.size % 2 == 1)
    and hash_choices.has(first.hashes)
    and takes_turns(filters[1..])
}

// The bytes and round trips of these filters, and then of the peer's keys that pass them. It's none
// if a filter is too large to send.
spec fn cost_of(
  filters: [PlannedFilter],
  peer: Summary,
  theirs: Int,
  ours: Int,
  shared: Int,
) -> Int? {
  claim if result is some(cost) and theirs >= shared >= 0 { cost >= 0 }

  first = filters.first() else {
    key_size = if peer.keys == 0 { 0 } else { peer.key_bytes.ceil_div(peer.keys) }
    return theirs * (key_size + key_overhead) + (theirs.ceil_div(max_batch) + 1) * round_cost
  }

  held = if first.sender == :peer { theirs } else { ours }
  bytes = max((held * first.hashes * 3).ceil_div(16), 1)
  if bytes > bloom.max_bytes { return none }

  rest = try if first.sender == :peer {
    cost_of(filters[1..], peer, theirs, shared + ((ours - shared) >> first.hashes), shared)
  } else {
    cost_of(filters[1..], peer, shared + ((theirs - shared) >> first.hashes), ours, shared)
  }

  bytes.ceil_div(3) * 4 + round_cost + rest
}

spec fn KeysLeft.cost_of(self, filters: [PlannedFilter], peer: Summary) -> Int? {
  cost_of(filters, peer, @peer, @node, @shared)
}
