#!/usr/bin/env python3
"""Checks that the demo changes nothing on the built node when it can't load a file."""
import os
import pathlib
import subprocess
import sys

DEMO = pathlib.Path(__file__).resolve().parent.parent / "demo"
sys.dont_write_bytecode = True
sys.path.insert(0, str(DEMO))
import peer

PORT = int(os.environ["PORT"])
CALLERS = "heritage", "trade", "tax"


def connect(name):
    return peer.Node("127.0.0.1", PORT, f"the-token-of-{name}")


def load(register, contents, *flags):
    pathlib.Path("rows.csv").write_bytes(contents)
    command = [sys.executable, DEMO / "peer.py", "--port", str(PORT), "load", register, "rows.csv"]
    settings = os.environ | {"TOKEN": "the-token-of-heritage"}
    return subprocess.run(
        [*command, "--key", "building", *flags], env=settings, capture_output=True, text=True
    )


def answer(name, kind, **fields):
    """Returns the reply to one message, without its random id, or else the error's code."""
    try:
        return connect(name).ask(kind, **fields) | {"request": None}
    except peer.Refused as refusal:
        return str(refusal).split(":")[0]


def proposal(name, register):
    summary = {"rows": 0, "row_bytes": 0, "keys": 0, "key_bytes": 0}
    return answer(name, "join", register=register, purpose="test", summary=summary)


def expect_refused(contents, line, fault):
    """Tries the file on a register that's shared with trade, and on one that doesn't exist."""
    before = proposal("trade", "monuments")
    assert (before["version"], before["rows"]) == (1, 4)
    runs = [load(register, contents, "--partners", "tax") for register in ("monuments", "new")]

    assert proposal("trade", "monuments") == before, "a refused load changed what a partner gets"
    assert proposal("tax", "monuments") == "no_register", "a refused load added a partner"
    assert answer("heritage", "update", register="new") == "no_register", "it made a register"
    for run in runs:
        assert (run.returncode, run.stdout) == (1, ""), run
        [message] = run.stderr.splitlines()
        assert message.startswith(f"rows.csv, line {line}: {fault}"), (line, fault, message)


def check_a_bad_last_row():
    expect_refused(b"id,building\nm1,101000001\nm2,\n", 3, "the key is blank")

    good = b"id,building,name\n" + b"".join(b"n%d,%d,ait\n" % (n, n) for n in range(10_000))
    for last, fault in [
        (b"last,,ait", "the key is blank"),
        (b",1,ait", "the id is blank"),
        (b"last," + b"1" * 257 + b",ait", "the key has 257 bytes"),
        (b"last,1," + b"x" * 65_536, "the record has 65574 bytes"),
    ]:
        expect_refused(good + last + b"\n", 10_002, fault)


def main():
    tokens = ",".join(f"{name}:the-token-of-{name}" for name in CALLERS)
    settings = os.environ | {"NO_TLS": "1", "TOKENS": tokens}
    command = [os.environ["PROGRAM"], "--listen", f"127.0.0.1:{PORT}", "--keeper", "heritage"]
    with subprocess.Popen(command, env=settings, stdout=subprocess.PIPE) as server:
        try:
            assert b"listening" in server.stdout.readline()
            monuments = (DEMO / "monuments.csv").read_bytes()
            load("monuments", monuments, "--partners", "trade").check_returncode()
            check_a_bad_last_row()
        finally:
            server.terminate()


main()
