# The protocol

A client sends one line of JSON over TCP, normally inside TLS, and gets one line back. It may send several lines without waiting. [demo/peer.py](demo/peer.py) is a whole client.

The first message signs in:

    > {"type":"hello","token":"the-token-of-trade"}
    < {"type":"welcome","name":"trade"}

## A join

A connection carries one join at a time. It sees the register as it was at the `join` message, whatever is updated later. Keys are text, and are compared byte for byte, so both sides have to agree on their spelling. Leave out any row that has no key.

### 1. The request and the proposal

    > {"type":"join","register":"monuments","purpose":"licence review","summary":{"rows":4,"row_bytes":320,"keys":3,"key_bytes":27,"sample":["101000002"]}}
    < {"type":"proposal","request":"…","version":1,"rows":4,"keys":3,"match_bytes":210,"plan":{"method":"rows","costs":{"keys":3042,"bloom":4532,"rows":1820},"shared_keys":2,"filters":[{"sender":"node","hashes":1}]}}

| In the summary | Meaning |
|-|-|
| `rows`, `row_bytes` | How many rows you have, and their size as you would send them |
| `keys`, `key_bytes` | How many distinct keys they have, and the size of those together |
| `sample` | Optional. Some of the distinct keys, chosen at random, from which the node estimates `shared_keys`. Without it, the node assumes that half of your keys match |

`rows` and `keys` in the reply are the register's. Each cost estimates the bytes that move before the matches do, plus 1,500 for each round trip. `filters` is the best plan that was found for `bloom`, and `costs.bloom` is left out if no filter would fit in a message. The proposal is advice: you may use another method, or mix them.

If the register's keeper has turned filters off, `costs.bloom` is left out, `filters` is empty, and the cheaper of `keys` and `rows` is proposed. `keys` wins a tie.

#### The size of the result

`match_bytes` estimates the bytes of all of the join's matches together, so that you can cancel and ask for less before you send your keys. A match counts as it's sent, from its opening brace to its closing one. The estimate allows for the join's fields, its `where` and keys that have several rows. It has no effect on the plan.

The node counts the matches of your sampled keys, measures up to a page of them, and scales that up to `shared_keys`. It takes each `peer_rows` to be your rows divided by your keys. No other key's records are read.

It's 0 when `shared_keys` is 0. Otherwise it's **left out** if the register has none of your sampled keys, as when you send no sample, or if it would be over 2⁶³ − 1.

When the register's rows are alike and `shared_keys` is about right, it's within a tenth of the truth. It's **poor** when:
- `shared_keys` is, because the sample isn't random or few of its keys are in the register.
- Records differ widely in size, or keys in how many rows they have. The sample, or the page that's measured, may then miss the large ones or have too many of them.
- Few of the sampled keys' rows meet the `where`. If none does, the estimate is 0, though other keys may still match.

### 2. The rounds

**`keys`.** Send each key with the number of your rows that have it, in as many batches as you need. A key's counts add up across batches. The reply is the size of the result so far, so you can still cancel before any record moves.

    > {"type":"keys","keys":{"101000002":1,"101000009":1}}
    < {"type":"confirmed","keys":1,"records":1,"pairs":1}

**`bloom`.** Go through the plan's `filters`. Where the sender is `peer`, send a filter of your remaining keys, and the node drops the candidates that fail it. Where it's `node`, ask for a filter of the node's remaining candidates, and drop your keys that fail it. Then send the keys that are left, as above.

    > {"type":"narrow","seed":7,"hashes":1,"bits":"/w=="}
    < {"type":"narrowed","candidates":3}
    > {"type":"filter","hashes":8}
    < {"type":"filter","seed":…,"hashes":8,"bits":"…"}

While the register's filters are off, both messages get `no_filters`. What counts is the setting at that round, and not at the proposal. An open join that sends neither can still finish by keys or rows.

**`rows`.** Send your rows, as in `{"type":"rows","rows":[{"key":"101000002","record":{"business":"Pagar Jüri"}}],"more":false}`. A batch with `"more":true` gets `confirmed`, and the last one gets the first page of matches. The node keeps none of your records.

### 3. The matches

    > {"type":"fetch"}
    < {"type":"matches","matches":[{"key":"101000002","peer_rows":1,"id":"m3","record":{"id":"m3","building":"101000002","name":"Vana ait"}}],"more":false}

Each record is sent once, and pairs with each of the `peer_rows` rows of yours that have its key. Matches are in the order of their keys and then their ids. A page ends once it has 1,000 matches, or 1 MiB of records as they're sent. Send `fetch` again while `more` is true. **The result is complete only once `more` is false,** which ends the join. After the first page you can only fetch or cancel.

`{"type":"cancel"}` ends a join at any round, and gets `{"type":"canceled"}`. A join also ends with its connection, and can't be resumed.

## Asking for less

A `join` may have `"fields":["name"]`, and `"where":{"status":["protected","pending"]}`. A field is a top-level member of a record. The join's fields are those that it asks for, or else those that you're granted when it begins. With neither, records are whole.

Each match's record then has just those of the join's fields that it holds, in stored order, and written as they were stored. A record that isn't an object arrives as `{}`. The match's `key`, `id` and `peer_rows` are always sent. The proposal lists the join's `fields`, in the order given, unless records are whole.

A row matches if you named its key in a batch, and each field in `where` has one of the values listed. A missing field meets no condition. Values are strings, numbers, `true`, `false` or `null`. Names and strings are compared once their escapes are read, and the rest as written, so `1`, `1.0` and `"1"` differ. `confirmed` counts only matching rows and their keys. The proposal's numbers other than `match_bytes`, the sample's hits and filter rounds ignore `where`.

If a keeper has granted you a list of fields, a join that names any other, in either option, gets `no_field`, whether or not a record has it. So does an open join, at its next round, if the grant then doesn't cover it. No list covers whole records, and a wider grant leaves an open join unchanged.

## Filters

A filter has a `seed` (0 to 2³² − 1), a number of `hashes` (1 to 16) and its `bits`, in base64. Use a new seed for each one. A key sets one bit for each `i` from 0 to `hashes` − 1, and passes if all of those are set. The arithmetic is unsigned, and wraps at 64 bits.

    z = (the first 8 bytes of SHA-256 of the key, big-endian) + (seed * 16 + i) * 0x9e3779b97f4a7c15
    z = (z ^ (z >> 30)) * 0xbf58476d1ce4e5b9
    z = (z ^ (z >> 27)) * 0x94d049bb133111eb
    position = (z ^ (z >> 31)) % (8 * the number of bytes)

That bit is `1 << (position % 8)` in byte `position / 8`. For example, `pikk-1` and `õie-4` in 3 bytes, with seed 7 and 8 hashes, give `J7NR`.

Plans assume 1.5 bits for each key and hash. The node uses fewer hashes than you asked for if its filter wouldn't fit otherwise, so read `hashes` from its reply.

## A keeper's messages

| Message | Reply | What it does |
|-|-|-|
| `{"type":"share","register":"monuments","partners":["trade"],"filters":false}` | `{"type":"shared"}` | Replaces the list of who may join, and creates the register if it's new. It accepts a partner that has no token. A removed partner's open joins are refused at their next round. `filters`, true or false, turns filters on or off for the whole register, open joins included. If it's left out, the register keeps its setting, which at first is on. No row or version changes |
| `{"type":"grant","register":"monuments","partner":"trade","fields":["name","status"]}` | `{"type":"granted"}` | Replaces the fields that this caller may use on this register, and `"fields":"all"` lifts its grant. Without one, every field is allowed. It makes nobody a partner and changes no version, and no `share` or `update` changes it, even by removing the partner. The reply comes once it's on disk |
| `{"type":"update","register":"monuments","remove":["m4"],"put":[{"id":"m5","key":"101000004","record":{}}]}` | `{"type":"updated","version":2}` | Removes rows by id and then adds or replaces others, all as one new version. Either list may be left out. The reply comes once it's on disk |
| `{"type":"log","after":0}` | `{"type":"log","entries":[…],"next":5,"more":false}` | Reads the disclosure log, about 1 MiB at a time. Pass `next` as `after` to go on |

The log has an entry for each round. It has the time (`at`), the `request` (its `id`, `peer`, `purpose`, `register` and `version`), and what was `disclosed`:

| `type` | Fields |
|-|-|
| `proposal` | The proposed `method`, the register's counts of `rows` and `keys`, and `sample_hits`, the sampled keys that it has. Also the proposal's `match_bytes` if it had one, the join's `fields`, unless records are whole, and any `where` |
| `narrowed` | How many `candidates` were left |
| `filter` | How many `candidates` the node's filter held, and its `hashes` and `bytes` |
| `keys` | The `keys` that were confirmed |
| `records` | The `rows` that were released, each as its `id` and `key`, and the `fields` that they were limited to, unless they were whole |

## Errors and limits

An error is `{"type":"error","code":"…","message":"…"}`, and **closes the connection**, so a refused batch can't lead to a partial result.

| Code | Why |
|-|-|
| `malformed` | The line isn't a message, or has an unknown field or a value that's out of range |
| `too_long` | The line is over 4 MiB, or a hello is over 1 KiB |
| `bad_token`, `forbidden` | You haven't signed in, or aren't a keeper |
| `no_register` | The register doesn't exist, or isn't shared with you |
| `no_caller` | A `grant` on a register that exists names a caller that has no token |
| `no_field` | Your grant doesn't cover the join. It comes after `no_register`, and before `no_filters` |
| `no_filters` | You sent `narrow` or `filter`, and the register's filters are off |
| `out_of_turn` | That message can't be sent at this point |
| `too_many_rows` | Your batches name more rows than your summary did |
| `expired` | The join has been open for 30 minutes. This is sent at once, even between messages, and a reply that's under way is cut off instead |
| `over_quota` | You've used up your share of the log for the last 24 hours. A proposal or a batch is charged as if every key that it names had matched, and before any of them is looked up |
| `busy` | You already have 8 joins open or your share of the connections, or the node is short of room. If an update leaves it short, every open join is ended in the same way as for `expired` |
| `unavailable` | The node couldn't use its storage. A keeper's change may or may not have been saved |

| Value | Limit |
|-|-|
| A register's name | 1 to 64 of `a-z`, `0-9`, `-` and `_` |
| A key or a row's id | 1 to 256 bytes |
| A record | Any JSON, up to 64 KiB and 10,000 levels deep, in which no object repeats a name. Whitespace between its values is dropped |
| A list of fields | 0 to 64 distinct names, of 1 to 256 bytes |
| A `where` | 0 to 16 fields, each with 1 to 100 values. A number, or a string once its escapes are read, has up to 256 bytes |
| A purpose | Up to 512 bytes, and not blank |
| A batch, a sample or an update | 10,000 keys or rows |
| A peer's rows in one join | 1,000,000,000 |
| A filter | 1 byte to 2 MiB |
| A caller's connections | 16, or half of the node's if that's fewer. The node has one for each 16 MiB of its memory |

The node closes a connection that's silent for 5 minutes, or takes over 2 minutes to send one line. A peer that stops reading its replies for about a minute is cut off too. If it runs out of memory, it may reset one.
