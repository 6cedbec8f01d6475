# Registry Join Partner

A registry node that helps its peers answer questions across separate registers, such as which licensed businesses occupy protected buildings, while moving little data.

A peer sends its row counts and a summary of its keys. The node estimates the cost of exchanging exact keys, Bloom filters or whole rows, and proposes the cheapest. It also estimates how large the result will be. Over several rounds the two narrow the candidates and confirm the exact keys. The node then returns the matching records. It logs what each round disclosed.

With a million rows on each side and 1% of them shared, four filters find the matching keys in 1 MB, where exact keys take 14 MB and whole rows 112 MB. The node holds that register, of 90-byte records, in about 170 MB of memory.

[PROTOCOL.md](PROTOCOL.md) describes the messages, which are lines of JSON over TCP. [NOTES.md](NOTES.md) has the rules that must always hold.

## Try it

Build and start a node:

    stet build
    export TOKENS=heritage:the-token-of-heritage,trade:the-token-of-trade
    NO_TLS=1 tmp/main --listen 127.0.0.1:7400 --keeper heritage

In another terminal, load a register, join against it, and read the log:

    TOKEN=the-token-of-heritage demo/peer.py load monuments demo/monuments.csv --key building --partners trade
    TOKEN=the-token-of-trade demo/peer.py join monuments demo/licences.csv --key building --purpose "licence review"
    TOKEN=the-token-of-heritage demo/peer.py log

Add `--method keys`, `bloom` or `rows` to the join, and it prints the same five pairs.

`load` and `join` check the whole file first, and refuse it if:
- a field that begins with a quote is never closed, or has more after its closing quote;
- a row has more or fewer fields than the header;
- the header repeats a name, even an empty one;
- there's no header, or it lacks the key's column, or for `load` the id's;
- it isn't UTF-8.

Empty lines are skipped, even before the header. `load` also refuses a file if the node would refuse any row, while `join` skips rows whose key is blank or too long. For a refused file, they print `FILE, line N: ` and what's wrong, and exit with 1. N is where the first faulty row or header begins. Nothing changes on the node, and no join begins.

**Some damage can't be told from a good file, and is read as it stands.** Two stray quotes that pair up can make one field of all that's between them, other rows included, and a partner that's granted that field gets all of it. A file that's cut between rows, or within a row's last field, can look whole too.

A large file is loaded as several updates, after the register has been shared, and each update is a version of its own. So a join can see part of a load, and a load that's cut off, as by a lost connection or a node that's out of room, stays part done. To keep partners from seeing that, load with an empty `--partners`, and share the register afterwards.

## Releasing less

A partner gets whole records until a keeper grants it a list of fields. A join can also ask for fewer fields, with `--fields NAME...`, and for only some rows:

    TOKEN=the-token-of-heritage demo/peer.py grant monuments trade --fields name
    TOKEN=the-token-of-trade demo/peer.py join monuments demo/licences.csv --key building --purpose "licence review" \
        --fields name --where "name=Vana ait" --where name=Veetorn

That prints one pair, `[{"business":"Pagar Jüri","building":"101000002"},{"name":"Vana ait"}]`. A join that names an ungranted field, in either option, gets `no_field`. A grant reaches open joins, and stays until it's replaced or `grant monuments trade --all` lifts it. The log lists the fields that each record was limited to.

To help a partner decide whether to ask for less, a proposal estimates the size of the matches from those of its sample. The demo prints that on standard error, as `expect about N bytes of matches`. It samples one key in 20, up to 1,000, so the small files here get no estimate. A partner can thus learn the size of a sampled key's matches, and whether it has any under `where`, without fetching them. The log has the estimate, and each sampled key that the register has.

A row's key and id are sent whatever the grant. To limit a new partner from its first join, make the grant before you add it to the register's partners.

**A condition lets a partner learn that a granted field lacks a value, without the log naming the key.** If it knows that a key is there, and the key isn't confirmed under `where`, then none of that key's rows has the values listed. The log has the condition, but a batch's entry names only the keys that matched. So grant only fields that the partner may probe in this way. Without a grant, it can probe them all.

Conditions have no index, so each batch reads every record that has one of its keys, and a proposal does the same for its sample. A million small records take about 0.4 s for a batch and 0.6 s for a proposal, during which other callers are still answered. If your rows repeat a key that many records have, join by keys, which names it once.

## When to turn filters off

Filters save bytes, but they give keys away without the log naming them. A partner can test guesses against the node's filter in private. If the keys can be guessed, as building codes and personal codes can, two filters are enough to list them all, even for a partner that says it has no rows. A `narrow` whose filter holds one key also tells it whether that key is there. The log has only those rounds' counts and sizes. No record is released that way.

Filters are on at first. Turn them off if being in the register is itself sensitive, as in a register of people, or if the log has to name each key that a partner is told is there:

    TOKEN=the-token-of-heritage demo/peer.py load monuments demo/monuments.csv --key building --partners trade --filters off

A `share` with `"filters":false` does the same without loading anything. The setting reaches open joins, and stays until you change it. Joins get the same matches by keys or rows, and large ones move more bytes.

A partner keeps the filters that it already has. It can also still guess keys, but those that are confirmed are logged.

## Settings

| Setting | Meaning |
|-|-|
| `--listen HOST:PORT` | Where to listen |
| `TOKENS` | Each caller's `name:token`, separated by commas. Make real tokens from 16 random bytes. They're read at startup |
| `--keeper NAME` | A caller who may change the registers, choose their partners and read the log. It may be repeated |
| `TLS_CERT`, `TLS_KEY` | The files of the node's certificate and key, which are required unless `NO_TLS=1` |
| `--data DIR` | The folder for the registers and the log. The default is `data` |
| `--log-quota MB` | How much one peer may add to the log in 24 hours, counting each key that it names as if it had matched. The default is 2,000 |
| `STET_MEMORY` | The node's memory limit, such as `2G`. The default is the container's or the machine's |

Give the node at least 1 GB, and three times what its registers take. An open join holds about 50 bytes for each key that it has confirmed, and keeps the old version of whatever is updated. If an update takes the registers and those old versions to within 64 MB of 70% of the limit, the node ends every open join with `busy`.

A peer has no share of the node's memory or time. So one peer's open joins can confirm enough keys to leave the others `busy` for half an hour, and its filters and long lines can slow them by seconds. Several callers together can take every connection.

## What's proved

A *snapshot* is the register as it was when a join began. A *batch* is a `keys` or `rows` message. The *candidates* are the register's keys that the peer's filters haven't ruled out.

These limits apply to every rule below:
- The proofs cover the node, from a message that has been parsed to a reply that's about to be written as JSON. They trust the library's store and its check of tokens.
- Nothing in demo/peer.py is proved, including how it reads a CSV file. [REVIEWS.md](REVIEWS.md) lists the bugs found there.
- Reading inside a record is only tested: splitting it into fields, deciding whether it meets a join's conditions, and trimming it to the join's fields.
- No answer is promised, since a round can be refused for a limit or a failed disk.
- Removing a partner, changing a grant or turning filters off doesn't stop a round whose log entry is already saved.

**The matches**
- A join's pages hold exactly the snapshot's records that meet its conditions and whose keys the peer named in a batch. That holds by any method, and whatever filters came between, so passing a filter releases nothing.
- Each record comes once, in order, with the sum of the peer's counts for its key. It's the stored record, trimmed to the join's fields.
- `more` is false exactly when no match is left, and every earlier page has at least one.
- A `confirmed` reply counts the keys, records and pairs of the result so far.
- Each of the node's filters passes every key of the register that all of the peer's filters have passed. That filters rule any keys out is only tested.

**Versions**
- A request takes one snapshot at most, which has the register's rows, version and stored count of keys at that moment. Its matches, its counts and its filters come from that snapshot.
- Each update adds one to its register's version, and changes no other register and nobody's access. Sharing changes no row and no version.
- An update stores each row of the keeper's message, the later one winning if an id comes twice. It removes the other rows that it names, and leaves the rest as they were.

**The log**
- Each reply in a join has an entry of its own, which is saved first. The exceptions are `canceled` and errors, so the log doesn't show what a peer tried and was refused.
- No entry is ever changed or removed.
- Each entry names the peer, its purpose, the register, and the snapshot's version, which is the one in the proposal.
- A proposal's entry has its method, its counts of rows and keys, its `match_bytes` or none if it had none, the join's fields and conditions, and exactly the sampled keys that the register has.
- A `narrow` round's entry has the count that the peer was told. A `filter` round's has the filter's hashes and size, and how many candidates it was made from.
- A batch's entry has exactly those of its keys that a matching row has. It doesn't have the counts of records and pairs that the peer was told.
- A page's entry has exactly its ids and keys, and the fields that its records were trimmed to.

**Who may do what**
- A snapshot is taken only for the caller whose token signed in, and only if it's a partner. A round's entry is saved only while it still is one.
- Only a caller on the list of keepers can share or update a register, make a grant, or read the log.
- After a `share`, a register's partners are exactly those in the message.

**Grants**
- After a `grant`, that caller's grant on that register is as the message says. It changes no other grant, and no partner, row or version. No `share` or `update` changes a grant.
- A join's fields are those that it asks for, or else those granted when its snapshot is taken.
- If a partner has a grant, it can't begin or continue a join that's for whole records, or that has a field or a condition outside the grant.

**Turning filters off**
- After a `share`, the register's filters are as the message says, or as they were if it doesn't say, and on if the register is new. No update changes the setting, and nor does sharing another register.
- While a register's filters are off, no `narrow` or `filter` round's entry is saved, and without its entry no round is answered. Only proposals, confirmed keys and pages get through, whose entries name their keys.

**What's read for a peer**
- A record is tested against a peer's conditions only if the peer named its key, in its sample or in a batch. It's read for the estimate only if its key was sampled, and for a page only if that key was confirmed. The scan for a join's first filter visits every row, for its key.
- Three things make no difference to what's read for a peer: the contents of a record whose key it neither sampled nor sent in a batch, fields outside the grant that its join began with, and anything about a register that isn't shared with it.
- Those reads are the version, the counts of rows and keys, whether filters are on, any key's count of rows, a named key's matches and their count, which keys start as candidates, and a refusal to join. That the replies built from them give no more away is only tested, as is the count of candidates.
- What a proposal or a batch is charged for doesn't depend on which of its keys matched, or on the method and estimate that are proposed. Counting that in kilobytes against the quota is only tested.
- Each entry is charged for once, before it's saved. A proposal or a batch is charged before any key is looked up or any record is read for it, so one that gets `over_quota` has done neither. The time that this refusal really takes is only tested.
- Other timing isn't covered, and nor is memory. For example, a round with conditions takes longer if a named key has many rows or large ungranted fields. A filter round or a page is charged after its work, so a peer can time one that gets `over_quota`, which leaves no entry. That includes the page that answers a last batch of rows, whose keys the log has by then.

**The proposal**
- No method that the register allows has a lower estimated cost than the one that's proposed, and `keys` wins a tie.
- The plan is made from the summary, the register's count of keys, the sample's hits and the setting for filters alone, so `match_bytes` doesn't change it.
- `match_bytes` is 0 when `shared_keys` is 0. Both are estimates, so 0 doesn't mean that nothing will match: a join of one key with no sample is always told 0. Other values of `match_bytes` are only tested.
- If filters were off when the snapshot was taken, the proposal has no `costs.bloom` and no `filters`, and its other costs and `shared_keys` are the same as with filters on.
- `costs.bloom` is the cost of the listed `filters` and of the keys that are expected to pass them, and `costs.keys` is that cost with no filters.
- With filters on, no plan costs less than `costs.bloom`, among those of up to four filters with 1, 2, 3, 4, 6, 8, 12 or 16 hashes, in which the sides take turns and the node goes last. It's left out only if none of those fits in messages.

## What's checked at run time

- The limits on each value in a message, as it's parsed, and a peer's quota, connections, open joins and half hour.
- That the log isn't rewritten, which is proved and also checked at each change.

## What's only tested

- That valid requests are answered, and that all three methods agree with a plain join over the wire, on one page or several. The peer's side of a filter round is only tested too.
- That with fields and conditions too, all three methods agree with a plain join, and a peer gets the same bytes from two nodes that differ only in ungranted fields and in records whose keys it didn't name. Also how names and values are compared, and that pages are cut by their size as sent.
- That a grant survives crashes and power cuts, which error a refused one gets, and that a page which a grant refuses isn't charged.
- That a record's text arrives unchanged, apart from the whitespace between its values, that an `updated` reply has the new version, and that a register's counts of rows and keys are right.
- That there's one candidate for each key, that each round drops the candidates that fail the peer's filter, and that a filter's bits are the ones that PROTOCOL.md describes.
- What happens between two pages: an update, a removed partner, a cancel, a message out of turn, a failing disk or the end of the half hour.
- That a snapshot stays the same while a keeper updates the register, that confirmed updates and log entries survive crashes and power cuts, and that a keeper can read the whole log back.
- That the setting for filters survives crashes and power cuts, which error a refused filter round gets over the wire, and that an open join can still finish once filters are off.
- That a peer gets the same bytes from two nodes that differ only in records whose keys it didn't name and in a register that isn't shared with it. A record whose key was only sampled changes nothing but `match_bytes`. Of timing, it's only tested that a proposal or a batch gets `over_quota` about as quickly for a key with 50,000 rows as for an absent one, and that the largest records don't make a round three times as slow, in a join that has no fields or conditions and fetches none of them.
- The exact `costs.rows` and `shared_keys`. It's proved only that the first covers the rows and one round trip, and that the second is between the sample's hits and either side's count of keys. Also that the estimates are close to the bytes that really move.
- That `match_bytes` allows for fields, conditions and repeated keys, is close when rows are alike, and is left out as PROTOCOL.md says.
- That no one caller can take every connection, and that updates get through when open joins hold old versions in a node with little memory.
- That the demo loads a file only if the node accepts each of its rows, and otherwise changes nothing. Also that `load` and `join` read each value in its own row and column, or refuse the file at its first fault.
- Reading the tokens and the keepers from the settings, TLS, and the limits.
