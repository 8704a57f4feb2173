"""What the scripts here and in slow/ share. Importing it also lets them import the example client.

The test runner starts each script in an empty folder, and sets PROGRAM and PORT. It doesn't run
this file, which has no #! line.
"""
import contextlib
import hashlib
import io
import os
import subprocess
import sys
import tempfile
from concurrent.futures import ThreadPoolExecutor
from pathlib import Path
from unittest import mock

sys.path.insert(0, str(Path(__file__).resolve().parent.parent / "examples"))
import client

ADDRESS = f"127.0.0.1:{os.environ['PORT']}"
FIRMS = ["alpha", "bravo", "cedar"]
LARGEST_PIECE = 16 << 20
SILENT_SUCCESS = (0, "", "")
TOP = Path.cwd()

# Most scripts upload this as the matter m. It has 20 pieces, and the last is short.
ARCHIVE = os.urandom(9_700)
PIECE_SIZE = 500
PIECES = [ARCHIVE[start:start + PIECE_SIZE] for start in range(0, len(ARCHIVE), PIECE_SIZE)]

# Replies to a GET whose bytes were changed on their way, or cut short.
GARBLED_REPLIES = [f"OK 4 {client.sha256(b'abcd')}\n{body}".encode() for body in ["abcX", "abc"]]


def enter_fresh_folder():
    os.chdir(tempfile.mkdtemp(dir=TOP))


def token_of(name):
    return f"{name}-0123456789abcdef"


def connect(name):
    return client.Connection(ADDRESS, "STAFF" if name == "staff" else "CUSTODIAN", token_of(name))


def run_as(name, *arguments):
    """Runs the client from the command line, and returns the exit code, the output and the errors."""
    command = [sys.executable, client.__file__, ADDRESS, *arguments]
    environment = os.environ | {"TOKEN": token_of(name)}
    run = subprocess.run(command, env=environment, capture_output=True, text=True, timeout=60)
    return run.returncode, run.stdout, run.stderr


def start_server(*options, firms=FIRMS, stderr=None):
    tokens = {
        "STAFF_TOKENS": f"staff:{token_of('staff')}",
        "CUSTODIAN_TOKENS": ",".join(f"{name}:{token_of(name)}" for name in firms),
    }
    command = [os.environ["PROGRAM"], "--listen", ADDRESS, *options]
    return subprocess.Popen(command, env=os.environ | tokens, stdout=subprocess.PIPE, stderr=stderr)


@contextlib.contextmanager
def running_server(*options, firms=FIRMS):
    """Runs the server for the length of a `with`, and then kills it."""
    with start_server(*options, firms=firms) as server:
        try:
            assert server.stdout.readline().startswith(b"listening")
            yield server
        finally:
            server.kill()


def visit(name):
    """Returns the firm's counts of pieces received, right answers and wrong answers."""
    return tuple(client.visit(connect(name), name).values())


def visit_together():
    with ThreadPoolExecutor() as pool:
        return list(pool.map(visit, FIRMS))


def refusal_of(connection, line, body=b""):
    try:
        connection.request(line, body)
    except client.Refused as refusal:
        return " ".join(refusal.args)


def check_reply_is_rejected(connection, reply, command):
    """Gives the command this reply in place of the server's."""
    with mock.patch.multiple(connection, socket=mock.Mock(), input=io.BytesIO(reply)):
        with contextlib.suppress(ConnectionError):
            command()
            raise AssertionError("a garbled piece was accepted")


def master_path(matter, piece):
    return Path("data/pieces", matter, hashlib.sha256(piece).hexdigest())


def upload_m(staff, archive=ARCHIVE):
    Path("archive").write_bytes(archive)
    client.upload(staff, "m", "archive", 1, 30, PIECE_SIZE)


@contextlib.contextmanager
def fresh_server():
    """Runs a server in a new folder, and gives staff's connection to it."""
    enter_fresh_folder()
    with running_server():
        yield connect("staff")


@contextlib.contextmanager
def settled_pair():
    """Like fresh_server, but alpha and bravo hold m, and have each completed two visits."""
    with fresh_server() as staff:
        upload_m(staff)
        for name in ["alpha", "bravo"]:
            staff.request(f"ASSIGN m {name}")
            assert [visit(name), visit(name)] == [(20, 0, 0), (0, 20, 0)]
        yield staff
