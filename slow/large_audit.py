#!/usr/bin/env python3
"""Orders an audit that writes more than the store allows one change by default.

Run it in an empty folder, with PROGRAM and PORT set.
"""
import sys
from pathlib import Path

sys.dont_write_bytecode = True
sys.path.insert(0, str(Path(__file__).resolve().parent.parent / "test"))
from run import FIRMS, connect, running_server

PIECES = 65_536
MATTER = "m" * 64
FIRMS[:] = [f"{number:064}" for number in range(12)]

Path("archive").write_bytes(bytes(PIECES))
with running_server():
    staff = connect("staff")
    staff.upload(MATTER, "archive", 1, 30, 1)
    for name in FIRMS:
        staff.request(f"ASSIGN {MATTER} {name}")
    staff.request(f"AUDIT {MATTER}")

with running_server():
    assert f"waiting={len(FIRMS) * PIECES}" in connect("staff").report()[-1].split()
