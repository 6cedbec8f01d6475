"""Starts the built node and calls it, for the scripts here. With no #! line, it isn't one."""
import contextlib
import os
import pathlib
import subprocess
import sys
import tempfile

DEMO = pathlib.Path(__file__).resolve().parent.parent / "demo"
sys.path.insert(0, str(DEMO))
import peer

PORT = int(os.environ["PORT"])
CALLERS = "heritage", "trade", "tax"


def token_of(name):
    return f"the-token-of-{name}"


def start_node(folder, *flags, port=PORT, keeper="heritage", callers=CALLERS, **variables):
    tokens = ",".join(f"{name}:{token_of(name)}" for name in callers)
    settings = os.environ | {"NO_TLS": "1", "TOKENS": tokens} | variables
    command = [os.environ["PROGRAM"], "--listen", f"127.0.0.1:{port}", "--keeper", keeper, *flags]
    return subprocess.Popen(command, cwd=folder, env=settings, stdout=subprocess.PIPE)


@contextlib.contextmanager
def running_node(*flags, **settings):
    """Runs a node with no data, and yields its folder. The arguments are `start_node`'s."""
    with (
        tempfile.TemporaryDirectory(dir=".") as folder,
        start_node(folder, *flags, **settings) as server,
    ):
        try:
            assert b"listening" in server.stdout.readline()
            yield folder
        finally:
            server.terminate()
    assert server.returncode == 0, f"the node exited with {server.returncode}"


def connect(name):
    return peer.Node("127.0.0.1", PORT, token_of(name))


def result_or_code(call, *arguments, **fields):
    """Returns the call's result, or the error's code if the node refuses it."""
    try:
        return call(*arguments, **fields)
    except peer.Refused as refusal:
        return refusal.code
