#!/usr/bin/env python3
"""Checks that one caller can't use up what the others need, on a built node with little memory."""
import random

from harness import CALLERS, connect, peer, result_or_code, running_node


def connect_until_busy(name):
    held = []
    for _ in range(500):
        try:
            held.append(connect(name))
        except peer.Refused as refusal:
            assert refusal.code == "busy", refusal
            return held
    raise AssertionError(f"{name} was never refused")


def check_keeper_can_remove_a_greedy_partner():
    with running_node(STET_MEMORY="1G"):
        connect("heritage").ask("share", register="monuments", partners=["trade"])
        held = connect_until_busy("trade")
        connect("heritage").ask("share", register="monuments", partners=[])
        assert len(held) >= 8, "a peer needs a connection for each of its joins"


def check_no_caller_shuts_out_another():
    for memory in "128M", "256M", "2G":
        for greedy in CALLERS:
            with running_node(STET_MEMORY=memory):
                held = connect_until_busy(greedy)
                assert held
                held += [connect(other) for other in CALLERS if other != greedy]


def rows_with(numbers, letter, record_size):
    return [{"id": f"m{n}", "key": str(n), "record": letter * record_size} for n in numbers]


OUR_ROWS = [{"key": "0", "record": "a business"}]


def begin_join(name, register):
    node = connect(name)
    node.propose(register, "licences", OUR_ROWS)
    return node


def check_updates_get_past_open_joins():
    """Each update touches most of the table's pages, so each join keeps a copy of its own."""
    with running_node(STET_MEMORY="256M"):
        keeper = connect("heritage")
        keeper.load("monuments", ["trade"], rows_with(range(100_000), "a", 300))
        held = []
        for letter in "bcdefghi":
            held.append(begin_join("trade", "monuments"))
            changed = rows_with(random.sample(range(100_000), 10_000), letter, 300)
            keeper.ask("update", register="monuments", put=changed)


def records_of(join):
    return [match["record"] for match in join.matches(OUR_ROWS, "keys")]


def joins_through_updates(memory):
    """Opens a join before each update, and returns which of them could still finish."""
    with running_node(STET_MEMORY=memory):
        keeper = connect("heritage")
        keeper.load("monuments", ["trade", "tax"], rows_with([0], "a", 500))
        keeper.load("land", ["tax"], rows_with(range(0, 240_000, 3), "a", 500))
        joins = []
        for turn in range(15):
            joins.append(begin_join(*[("tax", "land"), ("trade", "monuments")][turn % 2]))
            numbers = random.sample(range(3, 240_000, 3), 10_000)
            keeper.ask("update", register="land", **[
                {"remove": [f"m{n}" for n in numbers]},
                {"put": rows_with(numbers, "b", 300)},
                {"put": rows_with([n + 1 for n in numbers], "c", 1)},
            ][turn % 3])

        assert records_of(begin_join("trade", "monuments")) == ["a" * 500]
        outcomes = [result_or_code(records_of, join) for join in joins]
        assert all(outcome in (["a" * 500], "busy") for outcome in outcomes), outcomes
        return [outcome != "busy" for outcome in outcomes]


def check_joins_give_way_only_if_memory_is_short():
    assert not joins_through_updates("256M")[0]
    assert all(joins_through_updates("2G"))


random.seed(1)
check_keeper_can_remove_a_greedy_partner()
check_no_caller_shuts_out_another()
check_updates_get_past_open_joins()
check_joins_give_way_only_if_memory_is_short()
