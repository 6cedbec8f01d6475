// Takes one join request through its rounds. The request holds one snapshot of the register from
// start to end, and each reply is recorded in the disclosure log before it's sent.
import uuid
import server/listener { Connection }
import server/rules
import ./disclosures { Disclosure, Entry, ReleasedRow, Request }
import ./matching { Batch, Matching }
import ./protocol
import ./refusal { Refusal }
import ./state { database }
import ./values { Caller }
import ./wire

// Returns once the last match has been sent, or the peer has canceled.
pub fn run(edit connection: Connection, peer: Caller, join: protocol.Join) {
  snapshot = database.state().registers.snapshot_for(join.register, peer)
  request = Request {
    id: uuid.v4(Random.bytes(16)).text(),
    peer,
    purpose: join.purpose,
    register: snapshot.register,
    version: snapshot.version,
  }

  sizes = disclosures.Sizes { rows: snapshot.row_count(), keys: snapshot.key_count }
  record(request, :sizes(sizes))
  wire.send(edit connection, :proposal(protocol.Proposal {
    request: request.id,
    version: request.version,
    rows: sizes.rows,
    keys: sizes.keys,
  }))

  var matching = Matching(snapshot, join.rows)
  loop {
    match wire.receive(edit connection) {
      :keys(batch) => {
        confirm(request, edit matching, batch.keys)
        wire.send(edit connection, :confirmed(matching.tally))
      }
      :rows(batch) => {
        confirm(request, edit matching, batch.count_keys())
        if not batch.more { break }
        wire.send(edit connection, :confirmed(matching.tally))
      }
      :fetch => break
      :cancel => return wire.send(edit connection, :canceled)
      else => fail Refusal.out_of_turn
    }
  }

  send_matches(edit connection, request, matching)
}

fn confirm(request: Request, edit matching: Matching, batch: Batch) {
  record(request, :keys(disclosures.SharedKeys { keys: matching.confirm(batch) }))
}

// Sends the first page at once, and each of the others when the peer asks for it.
fn send_matches(edit connection: Connection, request: Request, take matching: Matching) {
  var release = matching.finish()
  loop {
    page = release.next_page()
    rows = page.matches.map(found => ReleasedRow { id: found.id, key: found.key })
    record(request, :records(disclosures.Records { rows }))
    wire.send(edit connection, :matches(page))
    if not page.more { return }

    match wire.receive(edit connection) {
      :fetch => {}
      :cancel => return wire.send(edit connection, :canceled)
      else => fail Refusal.out_of_turn
    }
  }
}

// Returns once the entry is on disk. The same change checks that the peer is still a partner, so a
// keeper can cut off a request that has already begun.
fn record(request: Request, disclosed: Disclosure) {
  database.change(rules.no_caller(), (state, tx) => {
    if not state.registers.is_shared_with(request.register, request.peer) {
      fail Refusal.no_register
    }

    state.log.append(Entry { at: tx.now, request, disclosed })
  })
}
