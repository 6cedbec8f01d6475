# Reviews

Of the bugs below, 3, 6 and the second half of 4 are still open. The others are fixed, as are the gaps about timing a refused proposal and about rows with too many or too few fields.

## 2027-01-08, at cf70d3f

Four bugs, all seen through demo/peer.py. None was found in the node.

### Bugs, worst first

**1. An unclosed quote in a CSV file loses the later rows, and `load` gives them to a partner despite its grant.** Load this with `--key building --partners trade`, grant `trade` only `name`, and join with a file whose one key is `101`:

    id,building,owner,name
    m1,101,48001010000,"Vana ait
    m2,102,37002020000,Veetorn
    m3,103,49003030000,Kirik

- Right: `load` exits with 1, names line 2 and changes nothing, since the file can't be loaded as it is (rule 9 in NOTES.md). `trade` never sees an owner, or a row whose key it didn't name (rules 3 and 8).
- Seen: `load` prints `updated` and exits with 0, and the register has one row. `trade` gets `{"name":"Vana ait\nm2,102,37002020000,Veetorn\nm3,103,49003030000,Kirik\n"}`. The log says that only the `name` of `m1` was released. A join for `102` and `103` finds nothing.
- `join` loses rows of its own file in the same way. Against demo/monuments.csv, the lines `building,business`, `101000002,"Pagar` and `101000001,Kohvik` give one pair and exit 0, with no warning. Without the quote they give three.

**2. If two columns have the same name, `load` drops the first without a word.** Load this, and join for `101`:

    id,building,name,status,name
    m1,101,Vana ait,protected,Mari Maasikas

- Right: the file is refused, as a record that repeats a name is (NOTES.md), or at least no value is lost.
- Seen: exit 0, and the record is `{"id":"m1","building":"101","name":"Mari Maasikas","status":"protected"}`. The building's name is gone, and the owner's is in its place. If the repeated name is the `--key`, the last such column becomes the key. `join` drops such a column from the pairs that it prints, too.

**3. `join` changes the numbers in a record.** Put the record `{"a":12345678901234567.89,"b":1e999}` by an `update`, and join for its key with the demo.

- Right: those values, which the node sends unchanged. PROTOCOL.md allows any JSON.
- Seen: `{"a":1.2345678901234568e+16,"b":Infinity}` and exit 0. The first is another number, and the second isn't JSON.

**4. `join` ends in a Python traceback on input that's allowed.** In each case it should print the pairs.

- The peer's file has a field of 131,073 characters, such as a building's outline. Seen: `_csv.Error: field larger than field limit`, and no pairs, even with `--method keys`, which never sends that field. With 131,072 it works.
- A matching record is `{"a":"\ud800"}`, or 5,000 nested lists, both of which the node accepts. Seen: `UnicodeEncodeError` after the earlier pairs, or `RecursionError`.

### Gaps for the owner to decide

Each of these was seen, and is deliberate, already documented or the store library's way.

- **A join of one key is told `expect about 0 bytes of matches`, however much it will get.** The demo said that for a one-row file, and then took 10,000 matches of 1.26 MB in all. One unsampled key makes `shared_keys` 0, for which the ticket asks for 0. Should the estimate be left out when that 0 is only a guess?
- **A partner can read a granted field by proposals alone** (the open question in NOTES.md). With one sampled key, `match_bytes` was 55 for the right value in `where`, and 0 for a wrong one. Each try is logged, but only as a proposal.
- **A partner that's over its quota can time proposals, with filters off and no log entry.** With one sampled key and a `where`, `over_quota` took 0.05 ms for an absent key, 0.17 ms for one whose record had 4,000 ungranted fields, and 2.6 ms for one with 10,000 rows (medians of 300, on one machine). A key with one small record looked like an absent one. Rule 8 excepts timing, but a keeper who turns filters off for a complete log may not expect this.
- **One partner can fill the node's memory.** With 1 GB and a register of 280 MB, its sixth open join of two million keys was reset. Another partner's join of 500,000 keys was still answered in that run.
- **A node whose registers fill its memory can't limit a partner's fields.** A first `grant` got `unavailable`, while that partner was still proposed whole records. Removing a partner, or rows, worked.
- **A journal that's cut short after a crash, as by a bad copy, is taken as whole.** With half of it gone, the node started at version 1 of 20, with none of its 20 log entries, and reported only 2 torn bytes. After a clean stop, the same cut is refused with exit 4.
- **Filters, which are on at first, give every key away.** A partner that declared no rows used two of them to cut 300,000 guesses down to the register's 30,000 keys.
- **A join can see part of a load.** Joins during a load of 30,000 rows were proposed 10,000 and 20,000, with nothing to say so.
- **If two rows of a file have the same id, `load` keeps only the later,** as an update does, and doesn't say so. A wrong `--id` would lose rows unnoticed.

### What else was tried, and held

- 5,103 random joins by all three methods, with fields, conditions and odd keys, on four connections at once, during 1,011 updates and 14 restarts, 9 of them kills. Each equalled a plain join of the version that it was told. No confirmed update was lost, and the log had every estimate and every row that arrived.
- 42 odd values in records and conditions, among them escapes, long numbers and half a surrogate pair, with their estimates, and their log entries after a kill.
- The limits on a record's size and depth, a line, a summary's counts, open joins and connections. Repeated names, malformed grants, and lines sent ahead, cut short or followed by a half-close.
- One key with 500,000 rows, and a result of a million matches, each fetched in under 5 s.
- 40 bad tokens and 900 silent strangers, after which the keeper still got in.
- A second node on the same folder, a folder reached through a link, and a table's file cut short.

## 2027-01-08, second review, at a243f43

This looked where the review above didn't, in the same code. It found two more bugs in demo/peer.py, and none in the node.

### Bugs, worst first

**5. `load` accepts a one-line file that has neither the id nor the key column, and changes who may join.** Load demo/monuments.csv with `--key building --partners trade`. Then load this into the same register, with `--key building --partners tax`:

    [{"id":"m9","building":"101000009","name":"Kirik"}]

- Right: `load` exits with 1, says that the header has no column `id`, and changes nothing (rule 9 in NOTES.md). It does just that if the `]` is on a second line.
- Seen: `updated` and exit 0. `trade` then gets `no_register`, and `tax` gets five pairs from the old rows. The same happens with a row that has no header (`m9,101000009,Kirik`), with `<html>502 Bad Gateway</html>`, and with a file of no bytes.
- `join` takes such a file for one with no rows. For the one line `101000002,Pagar`, whose key the register has, it prints no pairs and no warning, and exits with 0.

**6. `join` samples far fewer keys of a large file than README.md says, so its estimate is poor or missing.** Join a file of 200,000 keys with a register of 200,000 alike rows, 400 of which match.

- Right: README.md says that it "samples one key in 20". That's 10,000, which the protocol allows. With that many, 20 proposals all had an estimate, from 22,648 to 45,448, for matches of 30,400 bytes.
- Seen: it samples 1,000, as the log shows when every key matches. Two of 20 runs printed no estimate, and the others said up to 75,772. With 500,000 keys, 500 of them among a register's million, six of 20 had none, and the others were two to five times the truth.

### Gaps for the owner to decide

Each of these was seen.

- **Timing gives away even a key with one small record, with filters off and no log entry.** The review above found that such a key looked absent, but more tries tell them apart. A partner used up the default quota in 24 s, with keys that match nothing. It then timed `over_quota` for proposals that had `"fields":["name"]` and one sampled key. All ten absent keys took 40 to 41 µs, and all ten present ones took about 46 (medians of 1,000, on one machine, without TLS). The log has none of those 20,000 tries. Rule 8 excepts timing, but should a refused partner be able to go on asking unseen?
- **`load` accepts a row with more or fewer fields than the header, which can get a value past a grant.** Under `id,building,owner,name`, the row `m1,101,Maasikas,48001010000,Vana ait` has an unquoted comma in its owner. A partner granted only `name` got `{"name":"48001010000"}`. And demo/monuments.csv, cut short at `m3,10100` and loaded again, replaced the good `m3`, so README.md's join lost a pair. Both loads exited with 0, and test/load.py expects such rows to load. `join` misses a row of its own whose key is shifted like that.
- **Loading a newer file doesn't remove the rows that it no longer has.** A building that was dropped from the file still matches, and the demo has no way to remove it.
- **Without `--ca`, the demo sends its token in plain text** as soon as it connects. README.md says how to give the node TLS, but never mentions `--ca`.
- **A `share` accepts a partner that has no token,** though a `grant` doesn't. `--partners trade,tax` exited with 0 and shut `trade` out. So did `--partners trade --partners tax`, where only the last counts.
- **A peer's row of over 64 KiB can be joined by keys, but not by rows,** which gets `malformed`, though the node uses only the key.
- **One damaged byte in the log's files can hide the whole log from the demo.** The node started, and `log` printed no entries and `unavailable`. Later entries could be read with an `after` of 4, which the demo can't send. README.md doesn't say how to back up or restore the node.
- **A peer that stops reading its replies for a minute is cut off, and loses its join.** That's the listener's way, but PROTOCOL.md gives only the limits of 5 and 2 minutes.

### What else was tried, and held

- The real half hour, with and without TLS: between rounds, between pages, in half a line, in a blocked reply and in a run of filters. The peer could then open eight joins, and a connection's second join outlived its first one's half hour. The limits of 5 and 2 minutes held too.
- 144 mixes of sizes and overlaps over TLS, up to a million rows against 40,000. All three methods agreed, and the one proposed always cost the least in real bytes and round trips.
- 18 joins at once, while 1,509 updates kept a node short of memory. The 107 joins that finished each equalled a plain join of their version, and the log had their rows. The others got `busy`, or found the connection closed.
- Two peers that each filled the default quota, on four connections. After a kill, all 4 GB of the log read back.
- Nodes filled to their memory limit with three shapes of row, and then killed, restarted and emptied.
- Strangers that stall in or after the TLS handshake or keep sending after a refusal, and a partner that leaves its pages unread. The keeper always got in.
- Data saved at 6436e2b, whose log read back unchanged. That build refused to start on data that has a grant.
- A data folder removed or replaced in use, a journal with a flipped byte, a missing file, and writes that fail for a while.
- Bad settings, 4 MB lines of the wrong shape, fields and conditions on records 9,990 levels deep, and a stop during eight long batches.
