# Registry Join Partner

Registry Join Partner is a server that lets agencies answer a question across their separate registers, such as which licensed businesses occupy protected buildings, while moving little data.

One agency runs the server, which is called a *node*. A *keeper* there loads registers into it, and chooses the *partners* who may use each one. Such a partner, or *peer*, then joins its own rows with a register on a key that both have, such as a building's code. It gets only the records that match, and the node logs what it was told.

The peer begins by sending its row counts and a summary of its keys. The node estimates the cost of exchanging exact keys, Bloom filters or whole rows, and proposes the cheapest. Over several rounds, the two narrow the candidates and confirm the exact keys, and only then does the node send any record. With a million rows on each side and 1% of them shared, four filters find the matching keys in 1 MB, where exact keys take 14 MB and whole rows 112 MB.

[PROTOCOL.md](PROTOCOL.md) describes the messages, which are lines of JSON over TCP. [NOTES.md](NOTES.md) has the rules that must always hold.

## Running a join

You need Stet for the node, and Python 3 for the demo client, demo/peer.py. In this folder, build and start a node that has two callers. `heritage` keeps the register of monuments, and `trade` has a list of licences.

    stet build
    export TOKENS=heritage:the-token-of-heritage,trade:the-token-of-trade
    NO_TLS=1 tmp/main --listen 127.0.0.1:7400 --keeper heritage

In another terminal in the same folder, load the register as `heritage`, and join the licences with it as `trade`:

    TOKEN=the-token-of-heritage demo/peer.py load monuments demo/monuments.csv --key building --partners trade
    TOKEN=the-token-of-trade demo/peer.py join monuments demo/licences.csv --key building --purpose "licence review"

The join says on standard error which method was proposed. It then prints each pair of a licence and a monument that have the same building:

    [{"business":"Kohvik Õun","building":"101000001"},{"id":"m1","building":"101000001","name":"Kaupmehe elamu"}]
    [{"business":"Rätsep Nõel","building":"101000001"},{"id":"m1","building":"101000001","name":"Kaupmehe elamu"}]
    [{"business":"Kohvik Õun","building":"101000001"},{"id":"m2","building":"101000001","name":"Raidportaal"}]
    [{"business":"Rätsep Nõel","building":"101000001"},{"id":"m2","building":"101000001","name":"Raidportaal"}]
    [{"business":"Pagar Jüri","building":"101000002"},{"id":"m3","building":"101000002","name":"Vana ait"}]

Add `--method keys`, `bloom` or `rows`, and it prints the same five pairs. The keeper can now read what each round disclosed:

    TOKEN=the-token-of-heritage demo/peer.py log

## Using the demo with your own files

To reach another node, put `--host`, `--port` and `--ca FILE` before the command. `--ca` turns on TLS, and trusts the certificates in that file. **Without `--ca`, the demo sends its token in plain text.**

`load` adds or replaces rows by their `id` column, or the one that `--id` names. It never removes a row, and it keeps the later of two rows that have one id. `--partners trade tax` replaces the register's partners. If you give `--partners` twice, only the last counts. A name that has no token is accepted, so check your spelling.

`load` and `join` check the whole file first, and refuse it if:
- a field that begins with a quote is never closed, or has more after its closing quote;
- a row has more or fewer fields than the header;
- the header repeats a name, even an empty one;
- there's no header, or it lacks the key's column, or for `load` the id's;
- it isn't UTF-8.

Empty lines are skipped, even before the header. `load` also refuses a file if the node would refuse any row, while `join` skips rows whose key is blank or too long. For a refused file, they print `FILE, line N: ` and what's wrong, and exit with 1. N is where the first faulty row or header begins. Nothing changes on the node, and no join begins.

**Some damage can't be told from a good file, and is read as it stands.** Two stray quotes that pair up can make one field of all that's between them, other rows included, and a partner that's granted that field gets all of it. A file that's cut between rows, or within a row's last field, can look whole too.

A large file is loaded as several updates, after the register has been shared, and each update is a version of its own. So a join can see part of a load, and a load that's cut off, as by a lost connection or a node that's out of room, stays part done. To keep partners from seeing that, load with an empty `--partners`, and share the register afterwards.

`join` may round or respell a record's numbers as it prints them. It fails on a record that has half a surrogate pair, very deep nesting or a number with thousands of digits. If one of your own rows is over 64 KiB, it can't go by `rows`, so add `--method keys`.

## Releasing less

A partner gets whole records until a keeper grants it a list of fields. A join can also ask for fewer fields, with `--fields NAME...`, and for only some rows:

    TOKEN=the-token-of-heritage demo/peer.py grant monuments trade --fields name
    TOKEN=the-token-of-trade demo/peer.py join monuments demo/licences.csv --key building --purpose "licence review" \
        --fields name --where "name=Vana ait" --where name=Veetorn

That prints one pair, `[{"business":"Pagar Jüri","building":"101000002"},{"name":"Vana ait"}]`. A join that names an ungranted field, in either option, gets `no_field`. A grant reaches open joins, and stays until it's replaced or `grant monuments trade --all` lifts it. The log lists the fields that each record was limited to.

To help a partner decide whether to ask for less, a proposal estimates the size of the matches from those of its sample. The demo prints that on standard error, as `expect about N bytes of matches`. It samples one key in 20, up to 1,000, so the small files here get no estimate. An estimate of 0 doesn't mean that nothing will match, and a file with one key always gets it. From the estimate, a partner can learn the size of a sampled key's matches, and whether it has any under `where`, without fetching them. The log has the estimate, and each sampled key that the register has.

A row's key and id are sent whatever the grant. To limit a new partner from its first join, make the grant before you add it to the register's partners.

**A condition lets a partner learn that a granted field lacks a value, without the log naming the key.** If it knows that a key is there, and the key isn't confirmed under `where`, then none of that key's rows has the values listed. The log has the condition, but a batch's entry names only the keys that matched. So grant only fields that the partner may probe in this way. Without a grant, it can probe them all.

Conditions have no index, so each batch reads every record that has one of its keys, and a proposal does the same for its sample. A million small records take about 0.4 s for a batch and 0.6 s for a proposal, during which other callers are still answered. If your rows repeat a key that many records have, join by keys, which names it once.

## When to turn filters off

Filters save bytes, but they give keys away without the log naming them. A partner can test guesses against the node's filter in private. If the keys can be guessed, as building codes and personal codes can, two filters are enough to list them all, even for a partner that says it has no rows. A `narrow` whose filter holds one key also tells it whether that key is there. The log has only those rounds' counts and sizes. No record is released that way.

Filters are on at first. Turn them off if being in the register is itself sensitive, as in a register of people, or if the log has to name each key that a partner is told is there:

    TOKEN=the-token-of-heritage demo/peer.py load monuments demo/monuments.csv --key building --partners trade --filters off

A `share` with `"filters":false` does the same without loading anything. The setting reaches open joins, and stays until you change it. Joins get the same matches by keys or rows, and large ones move more bytes.

A partner keeps the filters that it already has. It can also still guess keys, but those that are confirmed are logged.

## Running a node

| Setting | Meaning |
|-|-|
| `--listen HOST:PORT` | Where to listen |
| `TOKENS` | Each caller's `name:token`, separated by commas. Make real tokens from 16 random bytes. They're read at startup |
| `--keeper NAME` | A caller who may change the registers, choose their partners and read the log. It may be repeated |
| `TLS_CERT`, `TLS_KEY` | The files of the node's certificate and key, which are required unless `NO_TLS=1` |
| `--data DIR` | The folder for the registers and the log. The default is `data` |
| `--log-quota MB` | How much one peer may add to the log in 24 hours, counting each key that it names as if it had matched. The default is 2,000 |
| `STET_MEMORY` | The node's memory limit, such as `2G`. The default is the container's or the machine's |

Give the node at least 1 GB, and three times what its registers take. A million records of 90 bytes take about 170 MB. An open join holds about 50 bytes for each key that it has confirmed, and keeps the old version of whatever is updated. If an update takes the registers and those old versions to within 64 MB of 70% of the limit, the node ends every open join with `busy`. A node whose memory is full may refuse a first grant, so that partner goes on getting whole records.

A peer has no share of the node's memory or time. So one peer's open joins can confirm enough keys to leave the others `busy` for half an hour, and its filters and long lines can slow them by seconds. Several callers together can take every connection.

The node can't make up for damage to its data folder. A journal that's cut short after a crash, as by a bad copy, is taken as whole, and the updates and log entries that were cut off are lost. One damaged byte can stop the log being read from its start.

## What's proved, and what's only tested

A rule that's proved holds for every input, while a test tries only some. The proofs cover the node, from a message that has been parsed to a reply that's about to be written as JSON. They trust the library's store and its check of tokens. They don't promise an answer, since a round can be refused for a limit or a failed disk, so it's only tested that valid requests get one.

Below, a *snapshot* is the register as it was when a join began, and a *batch* is a `keys` or `rows` message.

### The matches

It's proved that a join's pages hold exactly the snapshot's records that meet its conditions and whose keys the peer named in a batch. That holds by any method and whatever filters came between, so passing a filter releases nothing. Each record comes once and in order, trimmed to the join's fields, with the sum of the peer's counts for its key. A `confirmed` reply counts the result so far, and `more` is false exactly when no match is left.

Reading inside a record is only tested: deciding whether it meets the conditions, trimming it, and keeping its text unchanged. So is where a page is cut. The tests compare all three methods with a plain join.

### Filters

It's proved that each of the node's filters passes every key of the snapshot that all of the peer's filters have passed. It's also proved that only a `share` that says so turns a register's filters on or off. While they're off, no filter round's entry is saved in the log, and no round is answered without its entry.

It's only tested that filters rule any keys out, that the count of candidates is right, and that a filter's bits are as PROTOCOL.md describes them.

### Versions

It's proved that a join takes one snapshot at most, and that its matches, counts and filters come from it. An update adds one to its register's version, and changes only the rows that it names. If it puts one id twice, the later row wins.

It's only tested that a snapshot stays the same during an update, that a register's counts of rows and keys are right, and that a keeper's confirmed changes survive crashes and power cuts.

### Who may do what

It's proved that only a keeper can share or update a register, make a grant or read the log. A `share` sets exactly the partners that it lists, and a grant is changed only by a `grant` for that caller and register. A join begins, and each of its rounds is logged, only while the caller who signed in is a partner, and any grant that it has covers the join's fields and conditions. A keeper's change doesn't stop a round whose entry is already saved.

TLS is only tested, and so is reading the tokens and the keepers from the settings.

### The log

It's proved that each reply in a join has an entry of its own, which is saved first, and that no entry is ever changed or removed. `canceled` and errors have none, so the log doesn't show what a peer tried and was refused. Each entry names the peer, its purpose, the register and the version. A proposal's entry has the estimate that was sent, and exactly the sampled keys that the register has. A batch's has exactly the keys that matched, though not the counts that the peer was told. A page's has exactly its ids and keys, and the fields that it was trimmed to.

It's only tested that entries survive crashes and power cuts, and that a keeper can read them all back.

### What a peer can't learn

It's proved that three things make no difference to what the node gets from a snapshot for a peer: the contents of a record whose key the peer neither sampled nor sent in a batch, the fields outside the grant that its join began with, and a register that isn't shared with it.

It's only tested that the replies which are built from those reads give no more away. Memory and timing aren't covered, and a round with conditions does take longer if a named key has many rows or large ungranted fields. One test checks that large records don't make a round three times as slow, in a join that has no fields or conditions and fetches none of them.

### The quota and other limits

It's proved that each entry is charged for once, before it's saved. A proposal or a batch is charged as if every key that it names had matched, and before any key is looked up. A filter round or a page is charged after its work, so a peer can time one that gets `over_quota`, which leaves no entry. That includes the page that answers a last batch of rows.

Counting a charge in kilobytes against the quota is only tested, and so is the time that a refused proposal or batch really takes. The limits on a message's values, and on a caller's connections, open joins and half hour, are checked as the node runs. Those checks are only tested, as is what happens when memory is short.

### The proposal

It's proved that no method which the register allows has a lower estimated cost than the one that's proposed, and that `keys` wins a tie. The filters that it lists are the cheapest of the plans that the node considers, which have up to four. The estimate of the matches' size doesn't change the plan, and is 0 when no keys are expected to be shared.

It's only tested that the costs and that estimate are close to the bytes that really move.

### The demo

Nothing in demo/peer.py is proved. It's tested that `load` and `join` read each value in its own row and column, or else refuse the file at its first fault and change nothing.
