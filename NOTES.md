# Notes

## Rules that must always hold
1. With any fields and conditions, a join's matches are exactly the same by every method, with filters on or off, and whatever the estimate of their size. A repeated key counts as often as it's repeated, on both sides.
2. A filter never loses a key that both sides hold.
3. A record is released only after the peer has named its exact key in a batch. Passing a filter is never enough.
4. All rounds of a request see the same version of the register.
5. The method that's proposed has the lowest estimated cost of those that the register allows. The estimate of the matches' size plays no part in that.
6. Nothing about a register's rows reaches a peer before it's in the disclosure log on disk, and the log is never rewritten. It has exactly the estimate that the peer was told, and the fields that each released record was limited to.
7. From when a keeper is told that a register's filters are off until they're turned on, no new filter round on it is answered, so the log names each key that a partner is told is there.
8. Only a register's partners can join against it, and only a keeper can change it or read the log.
9. Timing and memory aside, nothing that a peer is told depends on a field outside its grant, on the contents of a record whose key it didn't name in its sample or in a batch, or on a register that isn't shared with it.
10. Whether a proposal or a batch gets `over_quota` never depends on which of its keys matched, and that refusal tells the peer nothing about those keys, even by its timing. This leaves out pages, even the one that answers a last batch of rows. A page is charged for the rows that it releases, whose keys the log has by then.
11. Either each value in a file is read under its own column and in its own row, or the file is refused. A file that can't be loaded or joined because of what it holds changes nothing on the node.

## Other rules

### Registers
- Each update makes a new version, even if it changes nothing. Removing an id that isn't there is no error.
- A register can be emptied, but not deleted.
- A record that repeats a name, such as `{"a":1,"a":2}`, is refused as malformed, in an update or among a peer's rows.
- `"filters":null` in a `share` is malformed, and doesn't count as leaving the setting out.
- A grant belongs to a caller's name, and is kept if its token is taken away.

### Joins
- A keeper can join against a register only if it's listed as a partner too.
- The whole rows that are exchanged are the peer's. The node uses only each row's key.
- A plan's filters each have 1, 2, 3, 4, 6, 8, 12 or 16 hashes. The sides take turns to send them, and the node goes last.
- Every page but the last has at least one match.
- A trimmed record's names keep their stored spelling, escapes included.
- A `where` may list a value twice. Half a surrogate pair in a name or a value is `malformed`, and one in a record equals no name or value.
- An open join's message that's `malformed`, `out_of_turn` or `too_many_rows` gets that error before `no_register` or `no_field`. Those two come before `over_quota`, and cost none of it unless they race with the keeper's change.
- All registers share the node's memory, so a join can be ended as `busy` by an update of one that the peer can't see. Rule 9 doesn't cover such refusals.

### The log and the quota
- The log is never trimmed, and keeps no record's contents.
- A peer's keys that match nothing are never saved.
- The log may say that a peer was told something that never arrived, since the entry is saved first.
- A proposal is charged as if it had the longest `match_bytes`, even if it has none.
- A peer's share of the log is counted in whole kilobytes for each entry, and starts again when the node restarts. An entry counts even if saving it fails.
