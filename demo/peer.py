#!/usr/bin/env python3
"""A small client for a Registry Join Partner node. It reads its token from TOKEN."""
import argparse
import base64
import collections
import csv
import hashlib
import json
import os
import random
import socket
import ssl
import sys

MAX_BATCH = 10_000
MAX_BATCH_BYTES = 4_000_000
MAX_FILTER_BYTES = 2 << 20
MAX_KEY_BYTES = 256  # An id has the same limit.
MAX_RECORD_BYTES = 65_536
MASK = 2**64 - 1

# A larger sample makes better estimates, but it's sent on top of whatever the join then moves.
SAMPLE_ONE_KEY_IN = 20
MAX_SAMPLED_KEYS = 1_000


def encode(value):
    return json.dumps(value, ensure_ascii=False, separators=(",", ":")).encode()


def batches(items):
    """Splits items into lists that each fit in a message. There's always at least one."""
    result, size = [[]], 0
    for item in items:
        item_size = len(encode(item)) + 1
        if len(result[-1]) == MAX_BATCH or size + item_size > MAX_BATCH_BYTES:
            result.append([])
            size = 0
        result[-1].append(item)
        size += item_size
    return result


def positions(key, seed, hashes, byte_count):
    fingerprint = int.from_bytes(hashlib.sha256(key.encode()).digest()[:8], "big")
    for i in range(hashes):
        z = (fingerprint + (seed * 16 + i) * 0x9E3779B97F4A7C15) & MASK
        z = ((z ^ (z >> 30)) * 0xBF58476D1CE4E5B9) & MASK
        z = ((z ^ (z >> 27)) * 0x94D049BB133111EB) & MASK
        yield (z ^ (z >> 31)) % (8 * byte_count)


def make_filter(keys, hashes):
    seed = random.getrandbits(32)
    bits = bytearray(min(len(keys) * hashes * 3 // 16 + 1, MAX_FILTER_BYTES))
    for key in keys:
        for at in positions(key, seed, hashes, len(bits)):
            bits[at // 8] |= 1 << at % 8
    return {"seed": seed, "hashes": hashes, "bits": base64.b64encode(bits).decode()}


def passing(keys, bloom):
    seed, hashes, bits = bloom["seed"], bloom["hashes"], base64.b64decode(bloom["bits"])
    return [
        key for key in keys
        if all(bits[at // 8] >> at % 8 & 1 for at in positions(key, seed, hashes, len(bits)))
    ]


class Refused(Exception):
    """The node answered with an error, and has closed the connection."""

    def __init__(self, code, message):
        super().__init__(f"{code}: {message}")
        self.code = code


class BadFile(Exception):
    """A CSV file can't be used, so the node was sent none of it."""

    def __init__(self, path, line, fault):
        super().__init__(f"{path}, line {line}: {fault}. Nothing was changed.")


class Node:
    def __init__(self, host, port, token, ca_file=None):
        connection = socket.create_connection((host, port), timeout=120)
        if ca_file:
            context = ssl.create_default_context(cafile=ca_file)
            connection = context.wrap_socket(connection, server_hostname=host)
        self.stream = connection.makefile("rwb")
        self.bytes_moved = 0  # in both directions, apart from the matches
        self.ask("hello", token=token)

    def ask(self, kind, **fields):
        message = encode({"type": kind, **fields}) + b"\n"
        self.stream.write(message)
        self.stream.flush()
        line = self.stream.readline()
        if not line.endswith(b"\n"):
            raise ConnectionError("the node closed the connection")
        reply = json.loads(line)
        if reply["type"] == "error":
            raise Refused(reply["code"], reply["message"])
        self.bytes_moved += len(message) + (0 if reply["type"] == "matches" else len(line))
        return reply

    def propose(self, register, purpose, rows, **selection):
        """Begins a join, with any `fields=` and `where=`. A row is {"key": ..., "record": ...}."""
        keys = list(dict.fromkeys(row["key"] for row in rows))
        sample_size = min(len(keys) // SAMPLE_ONE_KEY_IN, MAX_SAMPLED_KEYS)
        return self.ask("join", register=register, purpose=purpose, **selection, summary={
            "rows": len(rows),
            "row_bytes": len(encode(rows)),
            "keys": len(keys),
            "key_bytes": sum(len(key.encode()) for key in keys),
            "sample": random.sample(keys, sample_size),
        })

    def matches(self, rows, method, filters=()):
        """Runs the rest of the join that `propose` began, and yields its matches."""
        if method == "rows":
            parts = batches(rows)
            for part in parts:
                page = self.ask("rows", rows=part, more=part is not parts[-1])
        else:
            counts = collections.Counter(row["key"] for row in rows)
            keys = self.narrow(list(counts), filters if method == "bloom" else ())
            for part in batches((key, counts[key]) for key in keys):
                self.ask("keys", keys=dict(part))
            page = self.ask("fetch")

        yield from page["matches"]
        while page["more"]:
            page = self.ask("fetch")
            yield from page["matches"]

    def narrow(self, keys, filters):
        for planned in filters:
            if planned["sender"] == "peer":
                self.ask("narrow", **make_filter(keys, planned["hashes"]))
            else:
                keys = passing(keys, self.ask("filter", hashes=planned["hashes"]))
        return keys

    def load(self, register, partners, rows, **setting):
        """Each row is {"id": ..., "key": ..., "record": ...}. `filters=` turns those on or off."""
        self.ask("share", register=register, partners=partners, **setting)
        for part in batches(rows):
            reply = self.ask("update", register=register, put=part)
        return reply

    def log(self):
        excerpt = {"next": 0, "more": True}
        while excerpt["more"]:
            excerpt = self.ask("log", after=excerpt["next"])
            yield from excerpt["entries"]


def numbered_rows(path):
    """Yields the fields of each row of a CSV file, after the number of the row's first line."""
    # A field that's too long or isn't UTF-8 gets past the reader, to be judged with its row.
    csv.field_size_limit(2**31 - 1)
    with open(path, encoding="utf-8-sig", errors="surrogateescape", newline="") as file:
        reader = csv.reader(file, strict=True)
        line = 1
        try:
            for fields in reader:
                "".join(fields).encode()  # This raises for a byte that wasn't UTF-8.
                if fields:  # An empty line has none.
                    yield line, fields
                line = reader.line_num + 1
        except UnicodeEncodeError:
            raise BadFile(path, line, "the text isn't UTF-8") from None
        except csv.Error:
            fault = "a quoted field isn't closed, or has more after its closing quote"
            raise BadFile(path, line, fault) from None


def numbered_records(path, *needed_columns):
    """Yields each row under its header's names, after its line. Raises at the first damage."""
    rows = numbered_rows(path)
    line, header = next(rows, (1, None))
    if header is None:
        raise BadFile(path, line, "there's no header")
    for name, count in collections.Counter(header).items():
        if count > 1:
            raise BadFile(path, line, f"the header repeats the name {name!r}")
    for column in needed_columns:
        if column not in header:
            raise BadFile(path, line, f"the header has no column {column!r}")

    for line, fields in rows:
        if len(fields) != len(header):
            fault = f"the row's count of fields is {len(fields)}, and the header's is {len(header)}"
            raise BadFile(path, line, fault)
        yield line, dict(zip(header, fields))


def fault_in(record, id_column, key_column):
    """Says why the node would refuse this row, or returns None if it wouldn't."""
    for part, column in ("id", id_column), ("key", key_column):
        if not record[column]:
            return f"the {part} is blank"
        if (size := len(record[column].encode())) > MAX_KEY_BYTES:
            return f"the {part} has {size} bytes, and the limit is {MAX_KEY_BYTES}"
    if (record_size := len(encode(record))) > MAX_RECORD_BYTES:
        return f"the record has {record_size} bytes as JSON, and the limit is {MAX_RECORD_BYTES}"
    return None


def rows_to_load(path, id_column, key_column):
    """Checks the whole file first, since a load is several messages and none can be taken back."""
    rows = []
    for line, record in numbered_records(path, key_column, id_column):
        if fault := fault_in(record, id_column, key_column):
            raise BadFile(path, line, fault)
        rows.append({"id": record[id_column], "key": record[key_column], "record": record})
    return rows


def rows_to_join(path, key_column):
    """Skips a key that's empty or too long, since no register has one and the node refuses it."""
    return [
        {"key": record[key_column], "record": record}
        for _, record in numbered_records(path, key_column)
        if 0 < len(record[key_column].encode()) <= MAX_KEY_BYTES
    ]


def run_load(node, options):
    rows = rows_to_load(options.file, options.id, options.key)
    setting = {"filters": options.filters == "on"} if options.filters else {}
    yield node.load(options.register, options.partners, rows, **setting)


def selection_of(options):
    """Returns those of a request's `fields` and `where` that the options ask for."""
    selection = {} if options.fields is None else {"fields": options.fields}
    for name, text in options.where:
        selection.setdefault("where", {}).setdefault(name, []).append(text)
    return selection


def print_advice(proposal):
    plan = proposal["plan"]
    print(f"proposed {plan['method']}, from costs {plan['costs']}", file=sys.stderr)
    if "match_bytes" in proposal:
        print(f"expect about {proposal['match_bytes']} bytes of matches", file=sys.stderr)


def pairs(rows, matches):
    """Pairs each match's record with the record of each of our rows that has its key."""
    ours = collections.defaultdict(list)
    for row in rows:
        ours[row["key"]].append(row["record"])
    for match in matches:
        for record in ours[match["key"]]:
            yield [record, match["record"]]


def run_join(node, options):
    rows = rows_to_join(options.file, options.key)
    proposal = node.propose(options.register, options.purpose, rows, **selection_of(options))
    print_advice(proposal)
    plan = proposal["plan"]
    yield from pairs(rows, node.matches(rows, options.method or plan["method"], plan["filters"]))


def run_grant(node, options):
    fields = "all" if options.all else options.fields
    yield node.ask("grant", register=options.register, partner=options.partner, fields=fields)


def run_log(node, _options):
    yield from node.log()


COMMANDS = {"load": run_load, "join": run_join, "grant": run_grant, "log": run_log}


def condition(argument):
    name, equals, text = argument.partition("=")
    if not equals:
        raise argparse.ArgumentTypeError(f"{argument!r} isn't NAME=TEXT")
    return name, text


def parse_arguments():
    parser = argparse.ArgumentParser(description=__doc__)
    parser.add_argument("--host", default="127.0.0.1")
    parser.add_argument("--port", type=int, default=7400)
    parser.add_argument("--ca", help="use TLS, and trust the certificates in this file")
    commands = parser.add_subparsers(dest="command", required=True)
    load = commands.add_parser("load", help="put a CSV file's rows in a register")
    join = commands.add_parser("join", help="join a CSV file with a register")
    grant = commands.add_parser("grant", help="choose the fields that a partner may use")
    commands.add_parser("log", help="print the disclosure log")
    for command in load, join:
        command.add_argument("register")
        command.add_argument("file")
        command.add_argument("--key", required=True, help="the column to join on")
    load.add_argument("--id", default="id", help="the column that identifies a row")
    load.add_argument("--partners", nargs="*", required=True, help="all who may join")
    load.add_argument("--filters", choices=["on", "off"], help="by default, they stay as they are")
    join.add_argument("--purpose", required=True)
    join.add_argument("--method", choices=["keys", "bloom", "rows"], help="ignore the proposal")
    join.add_argument("--fields", nargs="*", metavar="NAME", help="by default, all that are granted")
    join.add_argument(
        "--where", action="append", default=[], type=condition, metavar="NAME=TEXT",
        help="match only rows whose field has this text; repeat a name to add a value",
    )
    grant.add_argument("register")
    grant.add_argument("partner")
    granted = grant.add_mutually_exclusive_group(required=True)
    granted.add_argument("--fields", nargs="*", metavar="NAME", help="allow only these")
    granted.add_argument("--all", action="store_true", help="lift the grant")
    return parser.parse_args()


def run(options):
    """Yields the values to print."""
    node = Node(options.host, options.port, os.environ["TOKEN"], options.ca)
    yield from COMMANDS[options.command](node, options)


if __name__ == "__main__":
    try:
        for value in run(parse_arguments()):
            print(encode(value).decode())
    except (Refused, BadFile, OSError) as error:
        sys.exit(str(error))
