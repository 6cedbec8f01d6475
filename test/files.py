#!/usr/bin/env python3
"""Runs the demo's `load` and `join` on good and bad CSV files. A bad one has to be refused with its
line and its fault, and change nothing on the built node."""
import csv
import io
import json
import os
import pathlib
import random
import subprocess
import sys

from harness import DEMO, PORT, connect, result_or_code, running_node, token_of

MONUMENTS = (DEMO / "monuments.csv").read_bytes()


def run_demo(name, action, register, contents, *flags):
    pathlib.Path("rows.csv").write_bytes(contents)
    command = [sys.executable, DEMO / "peer.py", "--port", str(PORT), action, register, "rows.csv"]
    settings = os.environ | {"TOKEN": token_of(name)}
    return subprocess.run(
        [*command, "--key", "building", *flags], env=settings, capture_output=True, text=True
    )


def load(register, contents, *flags):
    return run_demo("heritage", "load", register, contents, *flags)


def join(register, contents):
    return run_demo("trade", "join", register, contents, "--purpose", "test")


def pairs(register, contents):
    run = join(register, contents)
    assert run.returncode == 0, run.stderr
    return [json.loads(line) for line in run.stdout.splitlines()]


def proposal(name, register):
    """Returns what a join of no rows is proposed, without its random id."""
    summary = {"rows": 0, "row_bytes": 0, "keys": 0, "key_bytes": 0}
    reply = connect(name).ask("join", register=register, purpose="test", summary=summary)
    return reply | {"request": None}


def expect_fault(run, line, fault):
    assert (run.returncode, run.stdout) == (1, ""), run
    [message] = run.stderr.splitlines()
    assert message.startswith(f"rows.csv, line {line}: {fault}"), (line, fault, message)


def expect_refused(contents, line, fault):
    """Tries the file on a register that's shared with trade, and on one that doesn't exist."""
    before = proposal("trade", "monuments")
    assert (before["version"], before["rows"]) == (1, 4)
    flags = "--partners", "tax", "--filters", "off"
    runs = [load(register, contents, *flags) for register in ("monuments", "new")]

    assert proposal("trade", "monuments") == before, "a refused load changed what a partner gets"
    assert result_or_code(proposal, "tax", "monuments") == "no_register", "it added a partner"
    code = result_or_code(connect("heritage").ask, "update", register="new")
    assert code == "no_register", "it made a register"
    for run in runs:
        expect_fault(run, line, fault)


def expect_refused_by_both(contents, line, fault):
    expect_refused(contents, line, fault)
    before = list(connect("heritage").log())
    expect_fault(join("monuments", contents), line, fault)
    assert list(connect("heritage").log()) == before, "a refused file began a join"


def check_an_unclosed_quote():
    contents = (
        b"id,building,owner,name\n"
        b'm1,101,48001010000,"Vana ait\n'
        b"m2,102,37002020000,Veetorn\n"
        b"m3,103,49003030000,Kirik\n"
    )
    expect_refused_by_both(contents, 2, "a quoted field")
    expect_refused_by_both(contents.replace(b"Veetorn", b'"Veetorn"'), 2, "a quoted field")


def check_a_wrong_count_of_fields():
    stray_comma = b"id,building,owner,name\nm1,101,Maasikas,48001010000,Vana ait\n"
    expect_refused_by_both(stray_comma, 2, "the row's count of fields is 5")
    cut_short = MONUMENTS[:MONUMENTS.index(b"m3,10100")] + b"m3,10100"
    expect_refused_by_both(cut_short, 4, "the row's count of fields is 2")


def check_a_repeated_name():
    for contents, name in [
        (b"id,building,name,status,name\nm1,101,Vana ait,protected,Mari Maasikas\n", "'name'"),
        (b"id,building,name,,\nm1,101,Vana ait,,\n", "''"),
    ]:
        expect_refused_by_both(contents, 1, f"the header repeats the name {name}")


def check_odd_files_that_are_good():
    text = 'id,building,name\n\nm1,101,"Ait, ""vana""\nja uus"\nm2,102,Kohvik "Õun"'
    for number, contents in enumerate([text, f"{text}\n", f"\ufeff{text}", f"\ufeff{text}\n"]):
        load(f"odd-{number}", contents.encode(), "--partners", "trade").check_returncode()
        names = [theirs["name"] for _, theirs in pairs(f"odd-{number}", b"building\n101\n102\n")]
        assert names == ['Ait, "vana"\nja uus', 'Kohvik "Õun"']
    expect_refused_by_both(f"{text}\nm3,103\n".encode(), 6, "the row's count of fields is 2")

    assert pairs("monuments", b"building,business\n,Kohvik\n101000002,Pagar\n") == [[
        {"building": "101000002", "business": "Pagar"},
        {"id": "m3", "building": "101000002", "name": "Vana ait"},
    ]]


def check_a_bad_last_row():
    expect_refused(b"id,building\nm1,101000001\nm2,\n", 3, "the key is blank")

    good = b"id,building,name\n" + b"".join(b"n%d,%d,ait\n" % (n, n) for n in range(10_000))
    for last, fault in [
        (b"last,,ait", "the key is blank"),
        (b",1,ait", "the id is blank"),
        (b"last," + b"1" * 257 + b",ait", "the key has 257 bytes"),
        (b"last,1," + b"x" * 65_536, "the record has 65574 bytes"),
    ]:
        expect_refused(good + last + b"\n", 10_002, fault)


def check_a_bad_header():
    for contents in [
        b"<html>502 Bad Gateway</html>\n",
        b"m9,101000009,Kirik\n",
        b"id,house\nm1,1\n",
    ]:
        expect_refused_by_both(contents, 1, "the header has no column 'building'")
    export = b'[{"id":"m9","building":"101000009","name":"Kirik"}]\n'
    expect_refused_by_both(export, 1, "a quoted field")
    for contents in b"", b"\n\r\n", "\ufeff".encode():
        expect_refused_by_both(contents, 1, "there's no header")
    expect_refused_by_both(b"\n\nid,house\n", 3, "the header has no column 'building'")
    expect_refused(b"code,building\nm1,1\n", 1, "the header has no column 'id'")


def check_a_header_alone():
    load("kept", MONUMENTS, "--partners", "trade").check_returncode()
    load("kept", b"id,building,name\n", "--partners", "trade").check_returncode()
    after = proposal("trade", "kept")
    assert (after["version"], after["rows"]) == (2, 4)
    assert pairs("kept", b"id,building,name\n") == []


def check_another_encoding():
    expect_refused_by_both(b"id,building,name\nm1,101,Pagar J\xfcri\n", 2, "the text isn't UTF-8")
    expect_refused_by_both(b"id,building,t\xe4nav\nm1,1,Pikk\n", 1, "the text isn't UTF-8")


def check_a_repeated_id():
    load("monuments", MONUMENTS, "--partners", "trade").check_returncode()
    contents = b"id,building,name\nm3,101000002,Ait\nm3,101000002,Uus ait\n"
    load("monuments", contents, "--partners", "trade").check_returncode()
    after = proposal("trade", "monuments")
    assert (after["version"], after["rows"]) == (2, 4)
    assert join("monuments", b"building\n101000002\n").stdout == (
        '[{"building":"101000002"},{"id":"m3","building":"101000002","name":"Uus ait"}]\n'
    )


def check_the_sample_of_a_large_file():
    contents = b"id,building\n" + b"".join(b"m%d,%d\n" % (n, n) for n in range(1, 40_001))
    load("buildings", contents, "--partners", "trade").check_returncode()
    assert len(pairs("buildings", contents)) == 40_000
    assert len(next(connect("heritage").log())["disclosed"]["sample_hits"]) == 1_000


def text_of(size):
    """Returns text that has this many bytes in UTF-8."""
    letter = random.choice("xõ€𝄞")
    count, rest = divmod(size, len(letter.encode()))
    return letter * count + "x" * rest


def csv_text(fields, ending="\r\n"):
    text = io.StringIO()
    csv.writer(text).writerow(fields)
    return text.getvalue().removesuffix("\r\n") + ending


def json_bytes(value):
    text = json.dumps(value, ensure_ascii=False, separators=(",", ":"))
    return text.encode(errors="surrogateescape")


def row_of(header, fields):
    [record] = csv.DictReader([csv_text(header), csv_text(fields)])
    return {"id": record["id"], "key": record["building"], "record": record}


def draw_fields(header, number):
    """Returns a row's fields, with one part at or near a limit, and the name of that part."""
    id, key = f"m{number}", str(number)
    odd = random.choice(["", " ", '"\0\\,', "a\nb\r\nc", "\1" * 256, text_of(256), text_of(257)])
    room = 65_536 - len(json_bytes(row_of(header, [id, key, ""])["record"]))
    size = room + random.choice([0, 0, 1, 100_000])
    return random.choice([
        ([odd, key, "ait"], "the id"),
        ([id, odd, "ait"], "the key"),
        ([id, key][:random.choice([1, 2])], "the row's count of fields"),
        ([id, key, random.choice([odd, "a\n\nb", "\x7f\u2028\uffff"])], "the record"),
        ([id, key, random.choice(["õ", "\udcf5"])], "the text isn't UTF-8"),
        ([id, key, random.choice([text_of(size), "\1" * 99 + text_of(size - 594)])], "the record"),
        ([id, key, "ait", "more fields", "than the header"], "the row's count of fields"),
    ])


def node_accepts(row):
    node = connect("heritage")
    node.ask("share", register="trials", partners=[])
    node.stream.write(json_bytes({"type": "update", "register": "trials", "put": [row]}) + b"\n")
    node.stream.flush()
    reply = json.loads(node.stream.readline())
    assert reply["type"] == "updated" or reply["code"] == "malformed", reply
    return reply["type"] == "updated"


def check_a_drawn_file(register):
    """A file is loaded whole if each row fits the header and the node accepts it, or not at all."""
    header = ["id", "building", random.choice(["name", "null"])]
    ending = random.choice(["\n", "\r\n"])
    text = random.choice(["", "\ufeff"]) + csv_text(header, ending)
    rows, faults = [], []
    for number in range(random.randint(1, 4)):
        text += ending * random.choice([0, 0, 2])
        fields, part = draw_fields(header, number)
        rows.append(row_of(header, fields))
        if len(fields) != len(header) or not node_accepts(rows[-1]):
            faults.append((text.count("\n") + 1, part))
        text += csv_text(fields, ending)

    contents = text.encode(errors="surrogateescape")
    if faults:
        return expect_refused(contents, *faults[0])

    run = load(register, contents, "--partners", "tax")
    assert run.returncode == 0, run.stderr
    node = connect("tax")
    assert node.propose(register, "test", rows)["version"] == 1
    found = {match["id"]: match["record"] for match in node.matches(rows, "keys")}
    assert found == json.loads(json_bytes({row["id"]: row["record"] for row in rows}))


random.seed(1)
csv.field_size_limit(sys.maxsize)
with running_node():
    load("monuments", MONUMENTS, "--partners", "trade").check_returncode()
    check_an_unclosed_quote()
    check_a_wrong_count_of_fields()
    check_a_repeated_name()
    check_odd_files_that_are_good()
    check_a_bad_last_row()
    check_a_bad_header()
    check_a_header_alone()
    check_another_encoding()
    for number in range(120):
        check_a_drawn_file(f"drawn-{number}")

for check in check_a_repeated_id, check_the_sample_of_a_large_file:
    with running_node():
        check()
