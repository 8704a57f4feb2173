#!/usr/bin/env python3
"""Runs the built server with the example client, on real sockets and files.

The test runner starts this in an empty folder, and sets PROGRAM and PORT.
"""
import contextlib
import os
import subprocess
import sys
from concurrent.futures import ThreadPoolExecutor
from pathlib import Path

sys.dont_write_bytecode = True
sys.path.insert(0, str(Path(__file__).resolve().parent.parent / "examples"))
from client import Connection, Refused

ADDRESS = f"127.0.0.1:{os.environ['PORT']}"
CLIENT = Path(__file__).resolve().parent.parent / "examples/client.py"
FIRMS = ["alpha", "bravo", "cedar"]
LARGEST_PIECE = 16 << 20


def token_of(name):
    return f"{name}-0123456789abcdef"


def connect(name):
    return Connection(ADDRESS, "STAFF" if name == "staff" else "CUSTODIAN", token_of(name))


def run_as(name, *arguments):
    """Runs the client from the command line, and returns the exit code, the output and the errors."""
    command = [sys.executable, CLIENT, ADDRESS, *arguments]
    environment = os.environ | {"TOKEN": token_of(name)}
    run = subprocess.run(command, env=environment, capture_output=True, text=True, timeout=60)
    return run.returncode, run.stdout, run.stderr


def start_server(*options, stderr=None):
    tokens = {
        "STAFF_TOKENS": f"staff:{token_of('staff')}",
        "CUSTODIAN_TOKENS": ",".join(f"{name}:{token_of(name)}" for name in FIRMS),
    }
    command = [os.environ["PROGRAM"], "--listen", ADDRESS, *options]
    return subprocess.Popen(command, env=os.environ | tokens, stdout=subprocess.PIPE, stderr=stderr)


def exit_code_with(*options):
    with start_server(*options) as server:
        try:
            return server.wait(30)
        finally:
            server.kill()


@contextlib.contextmanager
def running_server(*options):
    """Runs the server for the length of a `with`, and then kills it."""
    with start_server(*options) as server:
        try:
            assert server.stdout.readline().startswith(b"listening")
            yield server
        finally:
            server.kill()


def visit_together():
    """Returns each firm's counts of pieces received, right answers and wrong answers."""
    with ThreadPoolExecutor() as pool:
        return list(pool.map(lambda name: tuple(connect(name).visit(name).values()), FIRMS))


def refusal_of(connection, line, body=b""):
    try:
        connection.request(line, body)
    except Refused as refusal:
        return " ".join(refusal.args)


def make_certificate():
    command = """openssl req -x509 -newkey rsa:2048 -nodes -keyout key.pem -out cert.pem -days 1
        -subj /CN=test -addext subjectAltName=IP:127.0.0.1"""
    subprocess.run(command.split(), check=True, capture_output=True)


def main():
    archive = os.urandom(2 * LARGEST_PIECE + 1)
    Path("archive").write_bytes(archive)
    with running_server():
        staff = connect("staff")
        staff.upload("acme", "archive", 2, 30, LARGEST_PIECE)
        for name in FIRMS:
            staff.request(f"ASSIGN acme {name}")
        assert visit_together() == [(3, 0, 0)] * 3

    assert all(path.stat().st_mode & 0o077 == 0 for path in Path("data").rglob("*"))

    make_certificate()
    assert exit_code_with("--tls-chain", "cert.pem") == exit_code_with("--tls-key", "key.pem") == 2
    with running_server("--tls-chain", "cert.pem", "--tls-key", "key.pem") as server:
        with contextlib.suppress(ConnectionError, UnicodeError):
            connect("staff")
            raise AssertionError("a client signed in without TLS")

        os.environ["TLS_CA"] = "cert.pem"
        staff = connect("staff")
        Path("bravo/acme/00000").write_bytes(b"rot")
        assert visit_together() == [(0, 3, 0), (1, 2, 1), (0, 3, 0)]
        assert refusal_of(staff, "RELEASE alpha") == "short acme 0"

        # A custodian mends the server's own copies as it comes to need them.
        for master in Path("data/pieces/acme").iterdir():
            master.write_bytes(b"rot")
        visits = [tuple(connect("alpha").visit("alpha").values()) for _ in range(3)]
        assert visits == [(0, 0, 0), (0, 1, 0), (0, 1, 0)]
        assert visit_together() == [(0, 2, 0), (0, 2, 0), (0, 1, 0)]
        assert refusal_of(staff, "RELEASE alpha") is None
        assert staff.report()[0].startswith("MATTER acme verified=2 required=2 short=0 ")
        assert b"".join(map(Path.read_bytes, sorted(Path("bravo/acme").iterdir()))) == archive

        staff.restore("acme", "restored")
        assert Path("restored").read_bytes() == archive
        assert connect("bravo").get("acme", 0) == archive[:LARGEST_PIECE]

        server.terminate()
        assert server.wait(30) == 0


if __name__ == "__main__":
    main()
