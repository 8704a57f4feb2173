#!/usr/bin/env python3
"""Takes the largest pieces through three holders at once, and tries TLS and the data's permissions."""
import contextlib
import os
import subprocess
import sys
from pathlib import Path

sys.dont_write_bytecode = True
from harness import (
    FIRMS, LARGEST_PIECE, connect, refusal_of, running_server, start_server, visit, visit_together,
)
import client


def exit_code_with(*options):
    with start_server(*options) as server:
        try:
            return server.wait(30)
        finally:
            server.kill()


def make_certificate():
    command = """openssl req -x509 -newkey rsa:2048 -nodes -keyout key.pem -out cert.pem -days 1
        -subj /CN=test -addext subjectAltName=IP:127.0.0.1"""
    subprocess.run(command.split(), check=True, capture_output=True)


def main():
    archive = os.urandom(2 * LARGEST_PIECE + 1)
    Path("archive").write_bytes(archive)
    with running_server():
        staff = connect("staff")
        client.upload(staff, "acme", "archive", 2, 30, LARGEST_PIECE)
        for name in FIRMS:
            staff.request(f"ASSIGN acme {name}")
        assert visit_together() == [(3, 0, 0)] * 3

    assert all(path.stat().st_mode & 0o077 == 0 for path in Path("data").rglob("*"))

    make_certificate()
    assert exit_code_with("--tls-chain", "cert.pem") == exit_code_with("--tls-key", "key.pem") == 2
    with running_server("--tls-chain", "cert.pem", "--tls-key", "key.pem") as server:
        with contextlib.suppress(ConnectionError, UnicodeError):
            connect("staff")
            raise AssertionError("a client signed in without TLS")

        os.environ["TLS_CA"] = "cert.pem"
        staff = connect("staff")
        Path("bravo/acme/00000").write_bytes(b"rot")
        assert visit_together() == [(0, 3, 0), (1, 2, 1), (0, 3, 0)]
        assert refusal_of(staff, "RELEASE alpha") == "short acme 0"

        # A custodian mends the server's own copies as it comes to need them.
        for master in Path("data/pieces/acme").iterdir():
            master.write_bytes(b"rot")
        assert [visit("alpha") for _ in range(3)] == [(0, 0, 0), (0, 1, 0), (0, 1, 0)]
        assert visit_together() == [(0, 2, 0), (0, 2, 0), (0, 1, 0)]
        assert refusal_of(staff, "RELEASE alpha") is None
        assert staff.report()[0].startswith("MATTER acme verified=2 required=2 short=0 ")
        assert b"".join(map(Path.read_bytes, sorted(Path("bravo/acme").iterdir()))) == archive

        client.restore(staff, "acme", "restored")
        assert Path("restored").read_bytes() == archive
        assert connect("bravo").get("acme", 0) == archive[:LARGEST_PIECE]

        server.terminate()
        assert server.wait(30) == 0


main()
