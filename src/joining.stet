// Takes one join request through its rounds. The request holds one snapshot of the register from
// start to end, and each reply is recorded in the disclosure log before it's sent.
part rounds, pages

import cores
import serving
import tasks
import uuid
import server/listener { Connection }
import server/slots
import ./bloom
import ./candidates { Candidates }
import ./disclosures { ReleasedRow, Request }
import ./gate { Gate, LogQuota, as_if_all_matched }
import ./lifetime
import ./matching { Batch, Matching, has_match_for, is_in_order }
import ./planner
import ./protocol { Reply }
import ./refusal { Refusal }
import ./registers { Registers, Snapshot }
import ./selection { Selection }
import ./sizing
import ./state { database }
import ./values { Caller, JoinKey, RowId, max_line_bytes }
import ./wire

const joins_per_peer = slots.Limit { name: "open joins", max_per_key: 8 }

// Returns once the last match has been sent, or the peer has canceled.
pub fn run(edit connection: Connection, peer: Caller, join: protocol.Join, quota: LogQuota) {
  slots.try_run(joins_per_peer, peer, () => {
    lifetime.limit(() => answer_rounds(edit connection, peer, join, quota))
  }) else fail Refusal.busy
}

fn answer_rounds(edit connection: Connection, peer: Caller, join: protocol.Join, quota: LogQuota) {
  // ## The snapshot

  // A snapshot is the only way to read a register's rows, and a request never takes a second one.
  claim Registers.snapshot_for.calls.size <= 1

  // It's taken for the fields and conditions that the join asked for.
  claim before Registers.snapshot_for(_, _, _, asked) {
    identical(asked.fields, join.fields) and identical(asked.conditions, join.conditions)
  }

  // Each round's grant has to cover the snapshot's fields and conditions.
  claim before Gate.record(passed, _) {
    last Registers.snapshot_for returned snapshot
      and identical(passed.selection, snapshot.selection)
  }

  // The estimate reads only the records of keys that the peer named in its sample.
  claim before sizing.estimate_match_bytes(sized, _, hits, _, _) {
    last Registers.snapshot_for returned snapshot
      and identical(sized, snapshot)
      and every key in hits { join.summary.sample.has(key) }
  }

  // ## The log

  // Each reply has an entry of its own, so none slips out under an earlier one.
  claim before wire.send(_, reply) {
    if reply.discloses() { wire.send.calls.size < Gate.record.calls.size }
  }

  // Every entry names this peer, its purpose, and the register and version that the rounds read.
  claim before Gate.record(passed, _) {
    last Registers.snapshot_for returned snapshot
      and passed.request.peer == peer
      and passed.request.purpose == join.purpose
      and passed.request.register == join.register
      and passed.request.version == snapshot.version
  }

  // An entry for a batch lists the keys that the peer just named and that a row which meets the
  // conditions has, and no others.
  claim before Gate.record(_, disclosed) {
    if disclosed is :keys(logged) {
      last Registers.snapshot_for returned snapshot
        and last wire.receive returned message
        and every key: JoinKey {
          logged.keys.has(key)
            == (message.peer_rows_with(key) > 0 and snapshot.selected_with(key) > 0)
        }
    }
  }

  // ## The quota

  // Each entry is charged once. A proposal and a batch have their own claims about the amount.
  claim before Gate.record(_, disclosed) {
    Gate.spend_quota.calls.size == Gate.record.calls.size + 1
      and (disclosed is :proposal(_) | :keys(_) or is_charged(disclosed, []))
  }

  // A proposal or a batch meets the quota before any key is looked up for it. So the work that
  // leads to its `over_quota` is the same whether or not the register has its keys.
  claim before Gate.spend_quota(_, charged) {
    if charged is :proposal(_) { not has_looked_up_a_key() }
  }

  claim before Gate.spend_quota(_, charged) {
    if charged is :keys(_) {
      not after wire.receive returned _ { has_looked_up_a_key() }
    }
  }

  // ## The matches

  // The node's filter passes each of the register's keys that all of the peer's filters have
  // passed, so no round of filters loses a key that both sides hold.
  claim before wire.send(_, reply) {
    if reply is :filter(sent) {
      last Registers.snapshot_for returned snapshot and every id: RowId {
        if snapshot.key_of(id) is some(key) and has_passed_every_filter(key) {
          sent.passes(bloom.fingerprint(key))
        }
      }
    }
  }

  // The counts that the peer is told are those of the join, as far as it has got.
  claim before wire.send(_, reply) {
    if reply is :confirmed(_) { last Rounds.confirm returned made and identical(reply, made) }
  }

  // The matches are those of a plain join of the snapshot with all that the peer's batches named,
  // whichever messages named them and whatever filters came between.
  claim before send_matches(_, _, joined) {
    last Registers.snapshot_for returned snapshot
      and identical(joined.snapshot, snapshot)
      and has_confirmed_all_named(joined)
  }

  // A page is sent only while that call runs.
  claim before wire.send(_, reply) {
    if reply is :matches(_) { send_matches.calls.size == 0 and Matching.finish called }
  }

  snapshot = database.state().registers.snapshot_for(join.register, peer, join.selection())
  request = Request {
    id: uuid.v4(Random.bytes(16)).text(),
    peer,
    purpose: join.purpose,
    register: snapshot.register,
    version: snapshot.version,
  }

  var rounds = Rounds {
    gate: Gate(request, snapshot.selection, quota),
    matching: Matching(snapshot, join.summary.rows),
  }

  wire.send(edit connection, rounds.propose(join.summary))

  loop {
    invariant wire.send.calls.size == Gate.record.calls.size == Gate.spend_quota.calls.size
    invariant has_confirmed_all_named(rounds.matching)
    invariant every id: RowId {
      if rounds.matching.snapshot.key_of(id) is some(key) and has_passed_every_filter(key) {
        rounds.is_candidate(key)
      }
    }

    reply = match wire.receive(edit connection) {
      :narrow(filter) => rounds.narrow(filter)
      :filter(asked) => rounds.make_filter(asked.hashes)
      :keys(batch) => rounds.confirm(batch.keys)
      :rows(batch) => {
        confirmed = rounds.confirm(batch.count_keys())
        if not batch.more { break }
        confirmed
      }
      :fetch => break
      :cancel => return wire.send(edit connection, :canceled)
      else => fail Refusal.out_of_turn
    }

    wire.send(edit connection, reply)
  }

  send_matches(edit connection, rounds.gate, take rounds.matching)
}

spec fn has_looked_up_a_key() -> Bool {
  Snapshot.count_with called
    or Snapshot.count_selected called
    or Snapshot.next_with called
    or Snapshot.fingerprints called
}

// How many of its rows the peer has named with this key, in all of its messages so far.
spec fn rows_named(key: JoinKey) -> Int {
  wire.receive.calls.sum(call => call.result?.peer_rows_with(key) else 0)
}

spec fn has_confirmed_all_named(joined: Matching) -> Bool {
  every key: JoinKey {
    if joined.peer_rows_with(key) is some(total) {
      total == rows_named(key) and total > 0
    } else {
      rows_named(key) == 0 or joined.snapshot.selected_with(key) == 0
    }
  }
}

spec fn has_passed_every_filter(key: JoinKey) -> Bool {
  every wire.receive returned message {
    if message is :narrow(theirs) { theirs.passes(bloom.fingerprint(key)) }
  }
}
