# Registry Join Partner

A registry node that helps its peers answer questions across separate registers, such as which licensed businesses occupy protected buildings, while moving little data.

A peer sends its row counts and a summary of its keys. The node estimates the cost of exchanging exact keys, Bloom filters or whole rows, and proposes the cheapest. Over several rounds the two narrow the candidates and confirm the exact keys. The node then returns the matching records. It logs what each round disclosed.

With a million rows on each side and 1% of them shared, four filters find the matching keys in 1 MB, where exact keys take 14 MB and whole rows 112 MB. The node holds that register, of 90-byte records, in about 170 MB of memory.

[PROTOCOL.md](PROTOCOL.md) describes the messages, which are lines of JSON over TCP. [NOTES.md](NOTES.md) has the open questions.

## Try it

Build and start a node:

    stet build
    export TOKENS=heritage:the-token-of-heritage,trade:the-token-of-trade
    NO_TLS=1 tmp/main --listen 127.0.0.1:7400 --keeper heritage

In another terminal, load a register, join against it, and read the log:

    TOKEN=the-token-of-heritage demo/peer.py load monuments demo/monuments.csv --key building --partners trade
    TOKEN=the-token-of-trade demo/peer.py join monuments demo/licences.csv --key building --purpose "licence review"
    TOKEN=the-token-of-heritage demo/peer.py log

Add `--method keys`, `bloom` or `rows` to the join, and it prints the same five pairs.

## Settings

| Setting | Meaning |
|-|-|
| `--listen HOST:PORT` | Where to listen |
| `TOKENS` | Each caller's `name:token`, separated by commas. Make real tokens from 16 random bytes. They're read at startup |
| `--keeper NAME` | A caller who may change the registers, choose their partners and read the log. It may be repeated |
| `TLS_CERT`, `TLS_KEY` | The files of the node's certificate and key, which are required unless `NO_TLS=1` |
| `--data DIR` | The folder for the registers and the log. The default is `data` |
| `--log-quota MB` | How much one peer may add to the log in 24 hours. The default is 2,000 |

## What's proved

These take the library's store at its word.

- A filter that the node builds passes every key that was put in it. Every key of the register starts as a candidate, and stays one as long as the peer's filters pass it.
- A batch confirms each of its keys that the register has, adds up their repeats, and confirms no key that it doesn't name. A page of matches has only rows whose own keys were confirmed, each with that count.
- A request takes one snapshot of the register at most, and only if the peer is a partner. A round's log entry is saved only while it still is one.
- No round gets an answer about the register until its entry has been saved in the log. The entry for a page lists exactly that page's ids and keys. No entry is ever changed or removed.
- No method has a lower estimated cost than the one that's proposed.

## What's only tested

- That all three methods give the same matches as a plain join, that the pages leave out and repeat nothing, and that each record arrives as it was stored.
- That the rounds pass the peer's own keys and filters to the proved steps, and that the log names the right sampled and confirmed keys.
- That a snapshot stays the same while a keeper updates the register, and that confirmed updates and log entries survive crashes and power cuts.
- That the estimates are close to the bytes that really move.
- Signing in, keeping others from a keeper's messages, TLS, and the limits.
