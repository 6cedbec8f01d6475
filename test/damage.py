#!/usr/bin/env python3
"""Damages CSV files at random. The demo has to read each value in its own row and column, or else
refuse the file at its first fault and leave the built node as it was."""
import argparse
import collections
import contextlib
import io
import os
import pathlib
import random
import re

from harness import PORT, connect, peer, result_or_code, running_node, token_of

# The format is written out here, so that the test shares no reader with the demo.
LINE_BREAK = r"\r\n|\r|\n"
FIELD = r'"(?:[^"]|"")*"|[^",\r\n][^,\r\n]*|'
ROW = re.compile(rf"((?:{FIELD})(?:,(?:{FIELD}))*)(?:{LINE_BREAK}|\Z)")


def plain_rows(text):
    """Yields each row's line and fields. The fields are None for bad quotes or bad UTF-8."""
    at = 0
    while at < len(text):
        line = 1 + len(re.findall(LINE_BREAK, text[:at]))
        row = ROW.match(text, at)
        if not row or "\N{REPLACEMENT CHARACTER}" in row[0]:
            yield line, None
            return
        if row[1]:
            fields = re.findall(f"({FIELD}),", row[1] + ",")
            yield line, [f[1:-1].replace('""', '"') if f.startswith('"') else f for f in fields]
        at = row.end()


def plain_reading(contents, command):
    """Returns the file's records, or else the line of its first fault."""
    rows = plain_rows(contents.decode(errors="replace").removeprefix("\ufeff"))
    line, header = next(rows, (1, None))
    needed = {"id", "building"} if command == "load" else {"building"}
    if header is None or len(set(header)) < len(header) or not needed <= set(header):
        return line

    records = []
    for line, fields in rows:
        if fields is None or len(fields) != len(header):
            return line
        record = dict(zip(header, fields))
        if command == "load" and "" in (record["id"], record["building"]):
            return line
        records.append(record)
    return records


def written(value):
    needs_quotes = re.search(r'^"|[,\r\n]', value)
    return '"' + value.replace('"', '""') + '"' if needs_quotes or random.random() < 0.2 else value


def draw_file():
    """Returns a file with up to three pieces of damage, and perhaps a misnamed column."""
    header = ["id", "building"] + random.sample(["name", "tänav", ""], random.randint(0, 3))
    if random.random() < 0.2:
        header[random.randrange(len(header))] = random.choice(header + ["house"])
    random.shuffle(header)
    ending = random.choice(["\n", "\r\n", "\r"])
    text = random.choice(["", "\ufeff"]) + ending * random.choice([0, 0, 0, 2])
    text += ",".join(map(written, header)) + ending
    values = ["", " ", "Vana ait", "Ait, vana", 'Kohvik "Õun"', '"', "a\nb", "a\r\n\r\nb", "a\fb"]
    for number in range(random.randint(0, 4)):
        known = {"id": f"m{number}", "building": f"10{number}"}
        text += ",".join(written(known.get(name) or random.choice(values)) for name in header)
        text += ending * random.choice([1, 1, 2])

    contents = text.encode()
    for _ in range(random.randint(0, 3)):
        at = random.randint(0, len(contents))
        stray = random.choice([b'"', b',"', b",", b"\n", b"\r", b" "])
        rest = random.choice([b"", contents[at + 1:], stray + contents[at:], stray + contents[at:]])
        contents = contents[:at] + rest
    return contents


def run_demo(command, register):
    """Returns what the demo would print for rows.csv, or else the line at which it's refused."""
    options = argparse.Namespace(
        host="127.0.0.1", port=PORT, ca=None, command=command, register=register, file="rows.csv",
        key="building", id="id", partners=["heritage"], filters=None,
        purpose="test", method=None, fields=None, where=[],
    )
    try:
        with contextlib.redirect_stderr(io.StringIO()):
            return list(peer.run(options))
    except peer.BadFile as fault:
        return int(re.fullmatch(r"rows\.csv, line (\d+): .+", str(fault))[1])


def check_load(node, register, contents):
    expected = plain_reading(contents, "load")
    printed = run_demo("load", register)
    if isinstance(expected, int):
        assert printed == expected, f"load should refuse {contents} at line {expected}"
        code = result_or_code(connect("heritage").ask, "update", register=register)
        assert code == "no_register", f"the refused {contents} made a register"
        return "refused"

    assert printed == [{"type": "updated", "version": 1}], f"load should accept {contents}"
    by_id = {record["id"]: record for record in expected}
    rows = [{"key": record["building"], "record": 0} for record in expected]
    assert node.propose(register, "test", rows)["rows"] == len(by_id), contents
    assert {found["id"]: found["record"] for found in node.matches(rows, "keys")} == by_id, contents
    return "read"


def check_join(node, register, contents):
    expected = plain_reading(contents, "join")
    if isinstance(expected, int):
        # The register doesn't exist, so a join that began would raise `Refused`.
        printed = run_demo("join", register)
        assert printed == expected, f"join should refuse {contents} at line {expected}"
        return "refused"

    keys = sorted({record["building"] for record in expected} - {""})
    node.load(register, ["heritage"], [{"id": key, "key": key, "record": key} for key in keys])
    pairs = [[record, key] for key in keys for record in expected if record["building"] == key]
    assert run_demo("join", register) == pairs, contents
    return "read"


def check_drawn_files(count):
    node, outcomes = connect("heritage"), collections.Counter()
    for number in range(count):
        contents = draw_file()
        pathlib.Path("rows.csv").write_bytes(contents)
        outcomes[check_load(node, f"loaded-{number}", contents)] += 1
        outcomes[check_join(node, f"joined-{number}", contents)] += 1
    assert min(outcomes["read"], outcomes["refused"]) > count / 2, outcomes


random.seed(1)
os.environ["TOKEN"] = token_of("heritage")
with running_node():
    check_drawn_files(5_000)
