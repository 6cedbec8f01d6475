#!/usr/bin/env python3
"""Runs large joins, and the largest messages, through the built node. ROWS sets the scale."""
import base64
import collections
import concurrent.futures
import os
import random
import time

from harness import connect, peer, result_or_code, running_node

ROWS = int(os.environ.get("ROWS", 100_000))


def plain_join(register, rows):
    counts = collections.Counter(row["key"] for row in rows)
    found = [{**row, "peer_rows": counts[row["key"]]} for row in register if row["key"] in counts]
    return sorted(found, key=lambda match: (match["key"], match["id"]))


def check_methods():
    """Three joins run at once, while the keeper removes every row that they match."""
    def building(n):
        return str(100_000_000 + n * 4 // 5)  # A quarter of the keys are repeated.

    register = [{"id": f"m{n}", "key": building(n), "record": {"n": n}} for n in range(ROWS)]
    rows = [{"key": building(n + ROWS * 98 // 100), "record": "a business"} for n in range(ROWS)]
    expected = plain_join(register, rows)
    keeper = connect("heritage")
    keeper.load("monuments", ["trade"], register)

    nodes = {method: connect("trade") for method in ("keys", "bloom", "rows")}
    plans = {method: node.propose("monuments", method, rows)["plan"] for method, node in nodes.items()}

    def join(method):
        assert list(nodes[method].matches(rows, method, plans[method]["filters"])) == expected

    with concurrent.futures.ThreadPoolExecutor(3) as pool:
        joins = [pool.submit(join, method) for method in nodes]
        for at in range(0, len(expected), 100):
            ids = [match["id"] for match in expected[at:at + 100]]
            keeper.ask("update", register="monuments", remove=ids)
        for each in joins:
            each.result()

    for method, node in nodes.items():
        estimate = plans[method]["costs"][method]
        print(f"{method}: estimated {estimate} bytes, and moved {node.bytes_moved}")
        assert plans[method]["method"] == "bloom"
        assert 0.8 < node.bytes_moved / estimate < 1.25
    assert nodes["bloom"].bytes_moved * 5 < nodes["keys"].bytes_moved

    released = collections.defaultdict(list)
    for entry in keeper.log():
        if entry["disclosed"]["type"] == "records":
            released[entry["request"]["purpose"]] += entry["disclosed"]["rows"]
    for method in nodes:
        assert released[method] == [{"id": match["id"], "key": match["key"]} for match in expected]


def check_largest_messages():
    keys = [f"{n:0256}" for n in range(peer.MAX_BATCH)]
    largest_record = "x" * (65_536 - 2)
    register = [{"id": key, "key": key, "record": 0} for key in keys]
    register += [{"id": f"big{n}", "key": keys[0], "record": largest_record} for n in range(200)]
    rows = [{"key": key, "record": 0} for key in keys]
    connect("heritage").load("wide", ["trade"], register)

    node = connect("trade")
    for method in "keys", "rows":
        node.ask("join", register="wide", purpose="p" * 512, summary={
            "rows": 10**9, "row_bytes": 10**15, "keys": 10**9, "key_bytes": 256 * 10**9, "sample": keys,
        })
        bits = base64.b64encode(b"\xff" * peer.MAX_FILTER_BYTES).decode()
        assert node.ask("narrow", seed=2**32 - 1, hashes=16, bits=bits)["candidates"] == len(keys)
        assert list(node.matches(rows, method)) == plain_join(register, rows)

    for code, change in [
        ("malformed", {"remove": keys + ["one more"]}),
        ("malformed", {"put": [{"id": "a", "key": keys[0] + "0", "record": 0}]}),
        ("malformed", {"put": [{"id": "a", "key": "a", "record": largest_record + "x"}]}),
        ("too_long", {"put": register[-64:]}),
    ]:
        assert result_or_code(connect("heritage").ask, "update", register="wide", **change) == code


def ask_beside(keeper, node, kind, **fields):
    """Sends a slow message, and checks that the keeper is answered meanwhile."""
    with concurrent.futures.ThreadPoolExecutor(1) as pool:
        reply = pool.submit(node.ask, kind, **fields)
        answered = [time.monotonic()]
        while not reply.done():
            keeper.ask("log", after=10**9)
            answered.append(time.monotonic())

    longest = max(later - earlier for earlier, later in zip(answered, answered[1:]))
    assert longest < 0.9 * (answered[-1] - answered[0]), f"{kind} held up another caller throughout"
    return reply.result()


def check_largest_selection():
    """Every condition is met by its last value, in records with thousands of other members."""
    fields = [f"{n:0256}" for n in range(64)]
    values = [f"{n:\1>256}" for n in range(100)]
    kept = dict.fromkeys(fields, 0) | dict.fromkeys(fields[-16:], values[-1])
    record = dict.fromkeys(map(str, range(2_500)), 0) | kept
    keeper = connect("heritage")
    keeper.load("deeds", ["trade"], [
        {"id": f"m{n:04}", "key": "1", "record": record | {fields[-1]: None} if n % 2 else record}
        for n in range(3_000)
    ])
    keeper.ask("grant", register="deeds", partner="trade", fields=fields)

    node = connect("trade")
    summary = {"rows": 1, "row_bytes": 11, "keys": 1, "key_bytes": 1, "sample": ["1"]}
    proposal = ask_beside(
        keeper, node, "join", register="deeds", purpose="test", summary=summary,
        where=dict.fromkeys(fields[-16:], values),
    )
    assert ask_beside(keeper, node, "keys", keys={"1": 1})["records"] == 1_500
    matches = list(node.matches([], "keys"))
    assert proposal["match_bytes"] == sum(len(peer.encode(match)) for match in matches)
    found = [(match["id"], match["record"]) for match in matches]
    assert found == [(f"m{n:04}", kept) for n in range(0, 3_000, 2)]


def check_time_hides_record_sizes():
    """Each round's best time of many is compared, since a busy machine only adds to it."""
    sizes = {"small": 1, "large": 65_000}
    for register, size in sizes.items():
        rows = [{"id": str(n), "key": str(n), "record": "x" * size} for n in range(1_000)]
        connect("heritage").load(register, ["trade"], rows)

    node = connect("trade")
    summary = {"rows": 1_000, "row_bytes": 10**5, "keys": 1_000, "key_bytes": 3_000}
    summary["sample"] = [str(n) for n in range(1_000)]
    times = collections.defaultdict(list)
    for register in list(sizes) * 100:
        rounds = {
            "join": {"register": register, "purpose": "timing", "summary": summary},
            "filter": {"hashes": 1},
            "fetch": {},
        }
        for kind, fields in rounds.items():
            started = time.monotonic()
            node.ask(kind, **fields)
            times[kind, register].append(time.monotonic() - started)

    for kind in rounds:
        ratio = min(times[kind, "large"]) / min(times[kind, "small"])
        assert ratio < 3, f"large unfetched records make a {kind} {ratio:.1f} times as slow"


random.seed(1)  # The estimates depend on which keys are sampled.
with running_node():
    for check in (
        check_methods, check_largest_messages, check_largest_selection,
        check_time_hides_record_sizes,
    ):
        started = time.monotonic()
        check()
        print(f"{check.__name__} took {time.monotonic() - started:.1f} s")
