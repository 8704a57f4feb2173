#!/usr/bin/env python3
"""Takes a matter with the most pieces allowed through each command, and prints the times.

It takes some minutes. Run it in an empty folder, with PROGRAM and PORT set.
"""
import os
import sys
import time
from pathlib import Path

sys.dont_write_bytecode = True
sys.path.insert(0, str(Path(__file__).resolve().parent.parent / "test"))
from run import FIRMS, connect, refusal_of, running_server, visit_together

PIECES = 65_536
PIECE_SIZE = 64


def timed(label, action):
    start = time.monotonic()
    result = action()
    print(f"{label}: {time.monotonic() - start:.2f} s", flush=True)
    return result


Path("archive").write_bytes(os.urandom(PIECES * PIECE_SIZE))
with running_server():
    staff = connect("staff")
    timed("upload", lambda: staff.upload("acme", "archive", 2, 30, PIECE_SIZE))
    for name in FIRMS:
        timed("assign", lambda: staff.request(f"ASSIGN acme {name}"))
    assert timed("downloads", visit_together) == [(PIECES, 0, 0)] * 3
    assert timed("first questions", visit_together) == [(0, PIECES, 0)] * 3
    assert timed("spot checks", visit_together) == [(0, 6_554, 0)] * 3

with running_server():
    staff = connect("staff")
    assert timed("report", staff.report)[0].startswith("MATTER acme verified=3 ")
    assert timed("release", lambda: refusal_of(staff, "RELEASE alpha")) is None
    assert refusal_of(staff, "RELEASE bravo") == "short acme 0"
