// The last rounds of a request, which send its matches.
part of joining

// Sends the first page at once, and each of the others when the peer asks for it.
fn send_matches(edit connection: Connection, gate: Gate, take matching: Matching) {
  // A page has only matches, each as the snapshot has it and with the peer's count, and none of
  // them was sent before.
  claim before wire.send(_, reply) {
    if reply is :matches(page) {
      every found in page.matches {
        (old matching).peer_rows_for(found.id) == found.peer_rows
          and (old matching).snapshot.holds(found.id, found.key, found.record)
          and not was_sent(found.id)
      }
    }
  }

  // A page says that there's no more exactly when every match is on it or on an earlier one.
  claim before wire.send(_, reply) {
    if reply is :matches(page) {
      page.more == any id: RowId { is_left_after(page, old matching, id) }
    }
  }

  // The matches come in order, within a page and from one to the next, and every page but the last
  // has some.
  claim before wire.send(_, reply) {
    if reply is :matches(page) {
      is_in_order(page.matches) and (page.matches.size > 0 or not page.more) and every id: RowId {
        if is_left_after(page, old matching, id)
            and (old matching).snapshot.key_of(id) is some(key) {
          every found in page.matches { found.precedes(key, id) }
        }
      }
    }
  }

  // It sends only pages, each with an entry of its own, and the answer to a cancel.
  claim before wire.send(_, reply) {
    reply is :canceled or (reply is :matches(_) and wire.send.calls.size < Gate.record.calls.size)
  }

  // Nothing is sent while keys can still be confirmed.
  claim before wire.send(_, _) { Matching.finish called }

  // Each entry lists the fields that its page's records were trimmed to.
  claim before Gate.record(_, disclosed) {
    disclosed is :records(logged)
      and identical(logged.fields, (old matching).snapshot.selection.fields)
  }

  // It charges only for pages, each once, and logs them under the request that it was given.
  claim before Gate.spend_quota(_, charged) { charged is :records(_) }
  claim before Gate.record(passed, disclosed) {
    Gate.spend_quota.calls.size == Gate.record.calls.size + 1
      and is_charged(disclosed, [])
      and identical(passed, gate)
  }

  // It goes on to the last page, unless the peer cancels.
  claim if succeeds {
    (last wire.send(_, reply) returned _ and reply is :matches(page) and not page.more)
      or last wire.receive returned :cancel
  }

  var release = matching.finish()
  loop {
    invariant wire.send.calls.size == Gate.record.calls.size == Gate.spend_quota.calls.size
    invariant every id: RowId {
      release.owes(id) == ((old matching).peer_rows_for(id) is not none and not was_sent(id))
    }

    invariant every key: JoinKey {
      if release.peer_rows_with(key) is some(count) { (old matching).peer_rows_with(key) == count }
    }

    connection.reserve_memory(max_line_bytes)
    page = serving.yielding(() => release.next_page())  // It may skip any number of rows.
    rows = page.matches.map(found => ReleasedRow { id: found.id, key: found.key })
    fields = release.snapshot.selection.fields
    gate.charge_and_record(:records(disclosures.Records { rows, fields: copy fields }))

    wire.send(edit connection, :matches(page))
    if not page.more { return }

    match wire.receive(edit connection) {
      :fetch => {}
      :cancel => return wire.send(edit connection, :canceled)
      else => fail Refusal.out_of_turn
    }
  }
}

spec fn was_sent(id: RowId) -> Bool {
  any wire.send(_, reply) returned _ { reply is :matches(page) and has_match_for(page.matches, id) }
}

// Whether this row is a match that neither this page nor an earlier one has.
spec fn is_left_after(page: matching.Page, joined: Matching, id: RowId) -> Bool {
  joined.peer_rows_for(id) is not none and not has_match_for(page.matches, id) and not was_sent(id)
}
