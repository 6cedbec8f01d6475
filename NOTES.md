# Notes

## Open questions
- **Whose whole rows are exchanged?** We chose the peer's. Sending this node's would release records that match nothing. The node uses only each row's key, so the method's one gain is a round trip, and it's proposed only for a few small rows.
- **May a partner learn that a key is in the register without holding it?** The node can't tell a key that a peer holds from one that it guessed, and a peer can test guesses against the node's filter in private. For keys such as building codes, two filters are enough to list the whole register's, even for a peer that says it has no rows. The log then has each filter's size, and no key. We trust a register's partners that far. The alternative is to let a keeper turn filters off for a register, so that every key that a peer learns is logged.
- **Should a peer have a share of the node's memory and time?** It has none, since one would also refuse a large join. So one peer's open joins can confirm enough keys to leave the others `busy` for half an hour, and its filters and long lines can slow them by seconds. Several callers together can take every connection.
- **Should a load of several updates be one version?** Each update is a version, so a join that begins between two of them sees half of the load. To prevent that today, share the register with nobody until it's done, which demo/peer.py doesn't do.
- **Must the log keep a released record's contents?** It keeps the record's id and key, and the register's version. Old versions aren't kept, so a record that's removed doesn't live on in the log.
- **Must a record that repeats a name be accepted?** One such as `{"a":1,"a":2}` is refused as malformed, in an update or among a peer's rows. We kept that, since readers disagree on what it means, and the same strict parsing refuses a batch that names a key twice.

## Rules that must always hold
1. I get exactly the same matches whichever method I use, and a repeated key counts as often as it's repeated, on both sides.
2. A filter never loses a key that both sides hold.
3. A record is released only after I've named its exact key. Passing a filter is never enough.
4. All rounds of my request see the same version of the register.
5. Nothing about a register's rows reaches a peer before it's in the disclosure log on disk, and the log is never rewritten.
6. Only a register's partners can join against it, and only a keeper can change it or read the log.
7. The method that's proposed is the one with the lowest estimated cost.
8. Nothing that I'm told depends on the contents of a record that I didn't match, or on a register that isn't shared with me.
9. A file that can't be loaded because of what it holds changes nothing on the node.

## Other rules
- The log may say that a peer was told something that never arrived, since the entry is saved first.
- A peer's keys that match nothing are never saved. A refused message leaves no entry.
- The log is never trimmed, and a register can be emptied but not deleted.
- Each update makes a new version, even if it changes nothing. Removing an id that isn't there is no error, and if an update puts one id twice, the later row wins.
- All registers share the node's memory, so a join can be ended as `busy` by an update of one that the peer can't see. Rule 8 doesn't cover such refusals.
- A keeper can join against a register only if it's listed as a partner too.
- A peer's share of the log is counted in whole kilobytes for each entry, and starts again when the node restarts. An entry counts even if saving it fails.
