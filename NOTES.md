# Notes

## Open questions
- **May empty lines come before a file's header?** They're taken to be skipped, like any other empty line, so the header is the first line that isn't empty. If it has to be line 1, such a file should be refused for having none.

## Rules that must always hold
1. With any fields and conditions, I get exactly the same matches whichever method I use, and a repeated key counts as often as it's repeated, on both sides.
2. A filter never loses a key that both sides hold.
3. A record is released only after I've named its exact key in a batch. Passing a filter is never enough.
4. All rounds of my request see the same version of the register.
5. Nothing about a register's rows reaches a peer before it's in the disclosure log on disk, and the log is never rewritten.
6. Only a register's partners can join against it, and only a keeper can change it or read the log.
7. The method that's proposed has the lowest estimated cost of those that the register allows, and the matches are the same with filters on or off.
8. Timing and memory aside, nothing that I'm told depends on a field outside my grant, on the contents of a record whose key I didn't name in my sample or in a batch, or on a register that isn't shared with me.
9. A file that can't be loaded because of what it holds changes nothing on the node.
10. From when I'm told that my register's filters are off until I turn them on, no new filter round on it is answered, so the log names each key that a partner is told is there.
11. The log tells me which fields each released record was limited to.
12. Whether my proposal or my batch gets `over_quota` never depends on which of its keys matched. A page is charged for the rows that it releases, whose keys the log has by then. That includes the page that answers my last batch of rows.
13. The estimate of my matches' size changes neither the method that's proposed nor the matches that I get.
14. The log has exactly the estimate that I was told.
15. Either each value in my file is read under its own column and in its own row, or the file is refused and nothing on the node changes.
16. A proposal or a batch that gets `over_quota` tells the partner nothing about the keys that it named, even by its timing. As in rule 12, that leaves out the page that answers a last batch of rows.

## Other rules
- The whole rows that are exchanged are the peer's. The node uses only each row's key.
- The log keeps no record's contents. It has a released record's id and key, and the register's version.
- A record that repeats a name, such as `{"a":1,"a":2}`, is refused as malformed, in an update or among a peer's rows.
- Turning filters on reaches open joins too, so one that was proposed no filters may then use them.
- `"filters":null` in a `share` is malformed, and doesn't count as leaving the setting out.
- A trimmed record's names keep their stored spelling, escapes included.
- A `where` may list a value twice. Half a surrogate pair in a name or a value is `malformed`, and one in a record equals no name or value.
- An open join's message that's `malformed`, `out_of_turn` or `too_many_rows` gets that error before `no_register` or `no_field`. Those two come before `over_quota`, and cost none of it unless they race with the keeper's change.
- A grant belongs to a caller's name, and is kept if its token is taken away.
- The log may say that a peer was told something that never arrived, since the entry is saved first.
- A proposal is charged as if it had the longest `match_bytes`, even if it has none.
- A peer's keys that match nothing are never saved. A refused message leaves no entry.
- The log is never trimmed, and a register can be emptied but not deleted.
- Each update makes a new version, even if it changes nothing. Removing an id that isn't there is no error, and if an update puts one id twice, the later row wins.
- All registers share the node's memory, so a join can be ended as `busy` by an update of one that the peer can't see. Rule 8 doesn't cover such refusals.
- A keeper can join against a register only if it's listed as a partner too.
- A peer's share of the log is counted in whole kilobytes for each entry, and starts again when the node restarts. An entry counts even if saving it fails.
