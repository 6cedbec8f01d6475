#!/usr/bin/env python3
"""Checks that a partner over its quota can't find a key by timing the built node's refusals."""
import random
import statistics
import time

from harness import connect, result_or_code, running_node

PRESENT, ABSENT = "200", "201"

# A refusal ends its join, and a partner can open only eight, so it takes many to time batches.
PARTNERS = [f"trade-{number}" for number in range(51)]


def join_with(sample):
    summary = {"rows": 10**4, "row_bytes": 10**7, "keys": 10**4, "key_bytes": 2 * 10**6}
    return {
        "register": "monuments",
        "purpose": "timing",
        "where": {"status": ["protected"]},
        "summary": summary | {"sample": sample},
    }


MESSAGES = {
    "join": lambda key: join_with([key]),
    "keys": lambda key: {"keys": {key: 1}},
    "rows": lambda key: {"rows": [{"key": key, "record": 0}], "more": random.choice([True, False])},
}


def use_up_quota(name):
    node = connect(name)
    sample = [f"{number:0200}" for number in range(4_850)]  # This takes nearly all of it.
    while result_or_code(node.ask, "join", **join_with(sample)) != "over_quota":
        node.ask("cancel")
        sample = []


def time_refusals(name):
    """Returns how long each kind of message took to be refused, for each of the two keys."""
    tries = [(kind, key, connect(name)) for kind in MESSAGES for key in (PRESENT, ABSENT)]
    random.shuffle(tries)
    for kind, _, node in tries:
        if kind != "join":
            node.ask("join", **join_with([]))
    use_up_quota(name)

    keeper, times = connect("heritage"), {}
    before = list(keeper.log())
    for kind, key, node in tries:
        fields = MESSAGES[kind](key)
        started = time.monotonic()
        assert result_or_code(node.ask, kind, **fields) == "over_quota"
        times[kind, key] = time.monotonic() - started
    assert list(keeper.log()) == before, "a refusal was logged"
    return times


def check_time_hides_keys():
    """Tries are compared in pairs, since a busy machine is as likely to slow either of the two."""
    record = {"status": "protected"}
    rows = [{"id": f"m{number}", "key": PRESENT, "record": record} for number in range(50_000)]
    connect("heritage").load("monuments", PARTNERS, rows, filters=False)

    runs = [time_refusals(name) for name in PARTNERS]
    ratios = {
        kind: round(statistics.median(run[kind, PRESENT] / run[kind, ABSENT] for run in runs), 2)
        for kind in MESSAGES
    }
    print(f"a present key's time over an absent one's: {ratios}")
    assert all(0.5 < ratio < 2 for ratio in ratios.values()), "a refusal's time gave a key away"


random.seed(1)
with running_node("--log-quota", "1", callers=["heritage", *PARTNERS]):
    check_time_hides_keys()
