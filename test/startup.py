#!/usr/bin/env python3
"""Checks the exit code of a node that can't start, and that it leaves a running one alone."""
from harness import DEMO, PORT, connect, peer, running_node, start_node


def exit_code_of_second_node(folder, **settings):
    with start_node(folder, port=PORT + 1, **settings) as server:
        try:
            return server.wait(timeout=60)
        finally:
            server.kill()


with running_node() as folder:
    rows = peer.rows_to_load(DEMO / "monuments.csv", "id", "building")
    connect("heritage").load("monuments", ["trade"], rows)
    assert exit_code_of_second_node(folder) == 3, "the data is in use"
    assert exit_code_of_second_node(folder, keeper="nobody") == 2, "the keeper has no token"

    summary = {"rows": 4, "row_bytes": 320, "keys": 3, "key_bytes": 27}
    node = connect("trade")
    reply = node.ask("join", register="monuments", purpose="licence review", summary=summary)
    assert (reply["version"], reply["rows"]) == (1, 4)
