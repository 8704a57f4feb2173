#!/usr/bin/env python3
"""Orders an audit that writes more than the store allows one change by default.

Run it in an empty folder, with PROGRAM and PORT set.
"""
import sys
from pathlib import Path

sys.dont_write_bytecode = True
sys.path.insert(0, str(Path(__file__).resolve().parent.parent / "test"))
from harness import connect, running_server
import client

COUNT = 65_536  # the most pieces that a matter can have
MATTER = "m" * 64
FIRMS = [f"{number:064}" for number in range(12)]

Path("archive").write_bytes(bytes(COUNT))
with running_server(firms=FIRMS):
    staff = connect("staff")
    client.upload(staff, MATTER, "archive", 1, 30, 1)
    for name in FIRMS:
        staff.request(f"ASSIGN {MATTER} {name}")
    staff.request(f"AUDIT {MATTER}")

with running_server(firms=FIRMS):
    assert f"waiting={len(FIRMS) * COUNT}" in connect("staff").report()[-1].split()
