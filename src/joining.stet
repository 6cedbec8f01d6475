// Takes one join request through its rounds. The request holds one snapshot of the register from
// start to end, and each reply is recorded in the disclosure log before it's sent.
import cores
import tasks
import uuid
import server/listener { Connection }
import server/slots
import ./bloom
import ./candidates { Candidates }
import ./disclosures { ReleasedRow, Request }
import ./gate { Gate, LogQuota }
import ./matching { Batch, Matching, is_in_order, lists }
import ./planner
import ./protocol { Reply }
import ./refusal { Refusal }
import ./registers { Registers }
import ./state { database }
import ./values { Caller, JoinKey, RowId, max_line_bytes }
import ./wire

const joins_per_peer = slots.Limit { name: "open joins", max_per_key: 8 }

// Returns once the last match has been sent, or the peer has canceled.
pub fn run(edit connection: Connection, peer: Caller, join: protocol.Join, quota: LogQuota) {
  slots.try_run(joins_per_peer, peer, () => answer_rounds(edit connection, peer, join, quota))
    else fail Refusal.busy
}

fn answer_rounds(edit connection: Connection, peer: Caller, join: protocol.Join, quota: LogQuota) {
  // A snapshot is the only way to read a register's rows, and a request never takes a second one.
  claim Registers.snapshot_for.calls.size <= 1

  // Each reply has an entry of its own, so none slips out under an earlier one.
  claim before wire.send(_, reply) {
    if reply.discloses() { wire.send.calls.size < Gate.record.calls.size }
  }

  // Every entry names this peer, its purpose, and the register and version that the rounds read.
  claim before Gate.record(passed, _) {
    last Registers.snapshot_for returned snapshot
      and passed.request.peer == peer
      and passed.request.purpose == join.purpose
      and passed.request.register == join.register
      and passed.request.version == snapshot.version
  }

  // An entry for a batch lists the keys that the peer just named and the register has, and no
  // others.
  claim before Gate.record(_, disclosed) {
    if disclosed is :keys(logged) {
      last Registers.snapshot_for returned snapshot
        and last wire.receive returned message
        and every key: JoinKey {
          logged.keys.has(key) == (message.rows_with(key) > 0 and snapshot.rows_with(key) > 0)
        }
    }
  }

  // The matches are those of a plain join of the snapshot with all that the peer's batches named,
  // whichever messages named them and whatever filters came between.
  claim before send_matches(_, _, joined) {
    last Registers.snapshot_for returned snapshot
      and identical(joined.snapshot, snapshot)
      and has_confirmed_all_named(joined)
  }

  // The counts that the peer is told are those of the same join, as far as it has got.
  claim before wire.send(_, reply) {
    if reply is :confirmed(_) { last Rounds.confirm returned made and identical(reply, made) }
  }

  // The node's filter passes each of the register's keys that all of the peer's filters have
  // passed.
  claim before wire.send(_, reply) {
    if reply is :filter(sent) {
      last Registers.snapshot_for returned snapshot and every id: RowId {
        if snapshot.key_of(id) is some(key) and has_passed_every_filter(key) {
          sent.passes(bloom.fingerprint(key))
        }
      }
    }
  }

  snapshot = database.state().registers.snapshot_for(join.register, peer)
  request = Request {
    id: uuid.v4(Random.bytes(16)).text(),
    peer,
    purpose: join.purpose,
    register: snapshot.register,
    version: snapshot.version,
  }

  var rounds = Rounds {
    gate: Gate(request, quota),
    matching: Matching(snapshot, join.summary.rows),
  }

  wire.send(edit connection, rounds.propose(join.summary))

  loop {
    invariant wire.send.calls.size == Gate.record.calls.size
    invariant has_confirmed_all_named(rounds.matching)
    invariant every id: RowId {
      if rounds.matching.snapshot.key_of(id) is some(key) and has_passed_every_filter(key) {
        rounds.is_candidate(key)
      }
    }

    reply = match wire.receive(edit connection) {
      :narrow(filter) => rounds.narrow(filter)
      :filter(asked) => rounds.make_filter(asked.hashes)
      :keys(batch) => rounds.confirm(batch.keys)
      :rows(batch) => {
        confirmed = rounds.confirm(batch.count_keys())
        if not batch.more { break }
        confirmed
      }
      :fetch => break
      :cancel => return wire.send(edit connection, :canceled)
      else => fail Refusal.out_of_turn
    }

    wire.send(edit connection, reply)
  }

  send_matches(edit connection, rounds.gate, take rounds.matching)
}

// How many of its rows the peer has named with this key, in all of its messages so far.
spec fn rows_named(key: JoinKey) -> Int {
  wire.receive.calls.sum(call => call.result?.rows_with(key) else 0)
}

spec fn has_confirmed_all_named(joined: Matching) -> Bool {
  every key: JoinKey {
    if joined.peer_rows_with(key) is some(total) {
      total == rows_named(key) and total > 0
    } else {
      rows_named(key) == 0 or joined.snapshot.rows_with(key) == 0
    }
  }
}

spec fn has_passed_every_filter(key: JoinKey) -> Bool {
  every wire.receive returned message {
    if message is :narrow(theirs) { theirs.passes(bloom.fingerprint(key)) }
  }
}

// A request that hasn't released any records yet.
type Rounds {
  gate: Gate,
  matching: Matching,
  candidates: Candidates? = none,  // This takes a scan, so it waits for the first filter.
}
  claim @gate.request.version == @matching.snapshot.version

// Whether a round has saved one entry, which describes its reply.
spec fn is_logged(reply: Reply) -> Bool {
  Gate.record.calls.size == 1
    and last Gate.record(passed, disclosed) returned _
    and reply.is_described_by(passed.request, disclosed)
}

fn Rounds.propose(self, summary: planner.Summary) -> Reply {
  claim if succeeds { is_logged(result) }

  // The entry lists the sampled keys that the register has, and the plan is made from those.
  claim if succeeds {
    last Gate.record(_, disclosed) returned _
      and disclosed is :proposal(logged)
      and logged.rows == @matching.snapshot.row_count()
      and logged.keys == @matching.snapshot.key_count
      and (every key: JoinKey {
        logged.sample_hits.has(key)
          == (summary.sample.has(key) and @matching.snapshot.rows_with(key) > 0)
      })
      and result is :proposal(sent)
      and identical(sent.plan, planner.propose(summary, logged.keys, logged.sample_hits.size))
  }

  snapshot = @matching.snapshot
  (rows, keys) = (snapshot.row_count(), snapshot.key_count)
  sample_hits = summary.sample.keys().filter(key => snapshot.count_with(key) > 0)
  plan = planner.propose(summary, keys, sample_hits.size)

  @gate.record(:proposal(disclosures.Proposed { method: plan.method, rows, keys, sample_hits }))
  :proposal(protocol.Proposal {
    request: @gate.request.id,
    version: snapshot.version,
    rows,
    keys,
    plan,
  })
}

// Until the first filter, each of the register's keys is a candidate.
spec fn Rounds.is_candidate(self, key: JoinKey) -> Bool {
  if @candidates is some(left) { left.has(key) } else { true }
}

fn Rounds.take_candidates(edit self) -> Candidates {
  claim if succeeds {
    every id: RowId {
      if @matching.snapshot.key_of(id) is some(key) and (old self).is_candidate(key) {
        result.has(key)
      }
    }
  }

  @candidates.take() else compute(() => Candidates(@matching.snapshot))
}

fn Rounds.narrow(edit self, filter: bloom.Filter) -> Reply {
  claim if succeeds {
    @candidates is some(left) and result is :narrowed(sent) and sent.candidates == left.count()
  }

  claim if succeeds {
    every id: RowId {
      if @matching.snapshot.key_of(id) is some(key)
          and (old self).is_candidate(key)
          and filter.passes(bloom.fingerprint(key)) {
        @is_candidate(key)
      }
    }
  }

  before = @take_candidates()
  left = compute(() => before.narrowed(filter))
  narrowed = disclosures.Narrowed { candidates: left.count() }
  @candidates = left
  @gate.record(:narrowed(narrowed))
  :narrowed(narrowed)
}

fn Rounds.make_filter(edit self, hashes: bloom.Hashes) -> Reply {
  claim if succeeds { is_logged(result) }

  // The entry counts the candidates that the filter was made from.
  claim if succeeds {
    @candidates is some(left)
      and result is :filter(sent)
      and identical(sent, left.to_filter(hashes, sent.seed))
      and last Gate.record(_, disclosed) returned _
      and disclosed is :filter(logged)
      and logged.candidates == left.count()
  }

  claim if succeeds {
    result is :filter(sent) and every id: RowId {
      if @matching.snapshot.key_of(id) is some(key) and (old self).is_candidate(key) {
        @is_candidate(key) and sent.passes(bloom.fingerprint(key))
      }
    }
  }

  left = @take_candidates()
  seed = u32(Random.below(1 << 32))
  filter = compute(() => left.to_filter(hashes, seed))
  prove identical(filter, left.to_filter(hashes, seed))
  sent = disclosures.SentFilter {
    candidates: left.count(),
    hashes: filter.hashes,
    bytes: filter.bits.size,
  }

  @candidates = left
  @gate.record(:filter(sent))
  :filter(filter)
}

fn Rounds.confirm(edit self, batch: Batch) -> Reply {
  claim if succeeds { result is :confirmed(tally) and tally == @matching.tally }

  shared = disclosures.SharedKeys { keys: @matching.confirm(batch) }
  @gate.record(:keys(shared))
  :confirmed(@matching.tally)
}

// Runs work that grows with the register, without holding up the other connections.
fn compute<T: Copy + Owned>(work: pure fn() -> T allowing tasks.Pauses) -> T {
  cores.compute(work) else fail Refusal.busy
}

// Sends the first page at once, and each of the others when the peer asks for it.
fn send_matches(edit connection: Connection, gate: Gate, take matching: Matching) {
  // A page has only matches, each as it's stored and with the peer's count, and none of them was
  // sent before.
  claim before wire.send(_, reply) {
    if reply is :matches(page) {
      every found in page.matches {
        (old matching).peer_rows_for(found.id) == found.peer_rows
          and (old matching).snapshot.holds(found.id, found.key, found.record)
          and not was_sent(found.id)
      }
    }
  }

  // A page says that there's no more exactly when every match is on it or on an earlier one.
  claim before wire.send(_, reply) {
    if reply is :matches(page) {
      page.more == any id: RowId { is_left_after(page, old matching, id) }
    }
  }

  // The matches come in order, within a page and from one to the next, and every page but the last
  // has some.
  claim before wire.send(_, reply) {
    if reply is :matches(page) {
      is_in_order(page.matches) and (page.matches.size > 0 or not page.more) and every id: RowId {
        if is_left_after(page, old matching, id)
            and (old matching).snapshot.key_of(id) is some(key) {
          every found in page.matches { found.precedes(key, id) }
        }
      }
    }
  }

  // It sends only pages, each with an entry of its own, and the answer to a cancel.
  claim before wire.send(_, reply) {
    reply is :canceled or (reply is :matches(_) and wire.send.calls.size < Gate.record.calls.size)
  }

  // It goes on to the last page, unless the peer cancels.
  claim if succeeds {
    (last wire.send(_, reply) returned _ and reply is :matches(page) and not page.more)
      or last wire.receive returned :cancel
  }

  var release = matching.finish()
  loop {
    invariant wire.send.calls.size == Gate.record.calls.size
    invariant every id: RowId {
      release.owes(id) == ((old matching).peer_rows_for(id) is not none and not was_sent(id))
    }

    connection.reserve_memory(max_line_bytes)
    page = release.next_page()
    rows = page.matches.map(found => ReleasedRow { id: found.id, key: found.key })
    gate.record(:records(disclosures.Records { rows }))
    wire.send(edit connection, :matches(page))
    if not page.more { return }

    match wire.receive(edit connection) {
      :fetch => {}
      :cancel => return wire.send(edit connection, :canceled)
      else => fail Refusal.out_of_turn
    }
  }
}

spec fn was_sent(id: RowId) -> Bool {
  any wire.send(_, reply) returned _ { reply is :matches(page) and lists(page.matches, id) }
}

// Whether this row is a match that neither this page nor an earlier one has.
spec fn is_left_after(page: matching.Page, joined: Matching, id: RowId) -> Bool {
  joined.peer_rows_for(id) is not none and not lists(page.matches, id) and not was_sent(id)
}
