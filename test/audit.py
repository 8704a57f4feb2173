#!/usr/bin/env python3
"""Orders an audit with the example client, and has it find one flipped bit."""
import os
import sys
from pathlib import Path

sys.dont_write_bytecode = True
from run import connect, refusal_of, run_as, running_server
from client import sha256

Path("archive").write_bytes(os.urandom(20 * 500))
with running_server():
    staff = connect("staff")
    staff.upload("m", "archive", 1, 30, 500)
    assert run_as("staff", "audit", "m") == (1, "", "refused: unheld\n")
    assert run_as("staff", "findings", "m") == (1, "", "refused: missing\n")
    for name in ["alpha", "bravo"]:
        staff.request(f"ASSIGN m {name}")
        for _ in range(2):
            connect(name).visit(name)

    stored = Path("bravo/m/00007")
    piece = bytearray(stored.read_bytes())
    piece[499] ^= 1
    stored.write_bytes(piece)
    assert run_as("staff", "audit", "m") == (0, "", "")

with running_server():
    assert run_as("staff", "release", "alpha") == (1, "", "refused: unaudited m 0\n")
    assert run_as("bravo", "visit", "bravo") == (0, "received=1 right=21 wrong=1\n", "")
    findings = (
        "HOLDER alpha cleared=0 waiting=20 failed=0\n"
        "HOLDER bravo cleared=19 waiting=1 failed=1\n"
        "FAILED bravo 7\n"
    )
    assert run_as("staff", "findings", "m") == (0, findings, "")

# A piece that has grown passes, but has to be cut before the server takes it back.
os.mkdir("grown")
os.chdir("grown")
Path("archive").write_bytes(os.urandom(9_700))
with running_server():
    staff, bravo = connect("staff"), connect("bravo")
    staff.upload("m", "archive", 1, 30, 500)
    for name in ["alpha", "bravo"]:
        staff.request(f"ASSIGN m {name}")
        for _ in range(2):
            connect(name).visit(name)

    stored = Path("bravo/m/00005")
    grown = stored.read_bytes() + b"!!"
    stored.write_bytes(grown)
    staff.request("AUDIT m")
    assert run_as("bravo", "visit", "bravo") == (0, "received=0 right=20 wrong=0\n", "")
    assert staff.findings("m")[1] == "HOLDER bravo cleared=20 waiting=0 failed=0"
    assert refusal_of(bravo, f"PUT m 5 502 {sha256(grown)}", grown) == "size"
    bravo.put("m", 5, grown[:500])
