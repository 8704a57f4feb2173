#!/usr/bin/env python3
"""Takes a matter with the most pieces allowed through each command, and prints the times.

It takes some minutes. Run it in an empty folder, with PROGRAM and PORT set.
"""
import os
import sys
import time
from pathlib import Path

sys.dont_write_bytecode = True
sys.path.insert(0, str(Path(__file__).resolve().parent.parent / "test"))
from harness import FIRMS, connect, refusal_of, running_server, visit, visit_together
import client

COUNT = 65_536  # the most pieces that a matter can have
PIECE_SIZE = 64


def timed(label, action):
    start = time.monotonic()
    result = action()
    print(f"{label}: {time.monotonic() - start:.2f} s", flush=True)
    return result


def unmended_count(name):
    try:
        visit(name)
    except client.Unmended as unmended:
        return len(unmended.pieces)


Path("archive").write_bytes(os.urandom(COUNT * PIECE_SIZE))
with running_server():
    staff = connect("staff")
    timed("upload", lambda: client.upload(staff, "acme", "archive", 2, 30, PIECE_SIZE))
    for name in FIRMS:
        timed("assign", lambda: staff.request(f"ASSIGN acme {name}"))
    assert timed("downloads", visit_together) == [(COUNT, 0, 0)] * 3
    assert timed("first questions", visit_together) == [(0, COUNT, 0)] * 3
    assert timed("spot checks", visit_together) == [(0, 6_554, 0)] * 3

start = time.monotonic()
with running_server():
    print(f"restart: {time.monotonic() - start:.2f} s", flush=True)
    staff = connect("staff")
    assert timed("report", staff.report)[0].startswith("MATTER acme verified=3 ")

    # An audit finds that alpha has lost every piece.
    Path("alpha").rename("lost")
    timed("audit", lambda: staff.request("AUDIT acme"))
    assert timed("report in an audit", staff.report)[-1].endswith(f" waiting={3 * COUNT} failed=0")
    assert timed("early release", lambda: refusal_of(staff, "RELEASE alpha")) == "unaudited acme 0"
    assert timed("audit questions", visit_together) == [(COUNT, 0, COUNT)] + [(0, COUNT, 0)] * 2
    staff = connect("staff")
    assert len(timed("findings", lambda: staff.findings("acme"))) == 3 + COUNT

    assert timed("release", lambda: refusal_of(staff, "RELEASE alpha")) is None
    assert refusal_of(staff, "RELEASE bravo") == "short acme 0"

    # A new holder finds every master lost, and then another finds every one put back.
    client.upload(staff, "zeta", "archive", 1, 30, PIECE_SIZE)
    Path("data/pieces/zeta").rename("backup")
    staff.request("ASSIGN zeta bravo")
    assert timed("marking", lambda: unmended_count("bravo")) == COUNT
    assert timed("requests", lambda: unmended_count("bravo")) == COUNT
    timed("assign with marks", lambda: staff.request("ASSIGN zeta cedar"))
    assert timed("report with marks", staff.report)[-1] == f"DAMAGED zeta {COUNT - 1}"
    assert timed("refused release", lambda: refusal_of(staff, "RELEASE cedar")) == "damaged zeta 0"

    Path("backup").rename("data/pieces/zeta")
    cedar = connect("cedar")
    cedar.request("VISIT")
    timed("the NEXT that clears every mark", lambda: cedar.request("NEXT"))
    assert staff.report()[-1].startswith("AUDIT acme ")

    # Staff fetch every piece, and so does a holder.
    timed("restore", lambda: client.restore(staff, "acme", "restored"))
    bravo = connect("bravo")
    fetched = timed("fetches", lambda: [bravo.get("acme", number) for number in range(COUNT)])
    assert b"".join(fetched) == Path("restored").read_bytes() == Path("archive").read_bytes()
    assert staff.report()[0].startswith(f"MATTER acme verified=1 required=2 short={COUNT} ")
    assert f" fetched={COUNT} " in staff.report()[3]
