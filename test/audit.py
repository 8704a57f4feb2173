#!/usr/bin/env python3
"""Orders audits with the example client, on pieces that have a flipped bit or have grown."""
import sys
from pathlib import Path

sys.dont_write_bytecode = True
from harness import (
    PIECES, SILENT_SUCCESS, connect, fresh_server, refusal_of, run_as, running_server, settled_pair,
    upload_m,
)
import client


def check_unheld_matter_is_refused():
    with fresh_server() as staff:
        upload_m(staff)
        assert run_as("staff", "audit", "m") == (1, "", "refused: unheld\n")
        assert run_as("staff", "findings", "m") == (1, "", "refused: missing\n")


def check_flipped_bit_is_found():
    with settled_pair():
        piece = bytearray(PIECES[7])
        piece[499] ^= 1
        Path("bravo/m/00007").write_bytes(piece)
        assert run_as("staff", "audit", "m") == SILENT_SUCCESS

    with running_server():
        assert run_as("staff", "release", "alpha") == (1, "", "refused: unaudited m 0\n")
        assert run_as("bravo", "visit", "bravo") == (0, "received=1 right=21 wrong=1\n", "")
        findings = (
            "HOLDER alpha cleared=0 waiting=20 failed=0\n"
            "HOLDER bravo cleared=19 waiting=1 failed=1\n"
            "FAILED bravo 7\n"
        )
        assert run_as("staff", "findings", "m") == (0, findings, "")


def check_grown_piece_passes():
    """It has to be cut before the server takes it back, though."""
    with settled_pair() as staff:
        grown = PIECES[5] + b"!!"
        Path("bravo/m/00005").write_bytes(grown)
        staff.request("AUDIT m")
        assert run_as("bravo", "visit", "bravo") == (0, "received=0 right=20 wrong=0\n", "")
        assert staff.findings("m")[1] == "HOLDER bravo cleared=20 waiting=0 failed=0"

        bravo = connect("bravo")
        assert refusal_of(bravo, f"PUT m 5 502 {client.sha256(grown)}", grown) == "size"
        bravo.put("m", 5, grown[:500])


check_unheld_matter_is_refused()
check_flipped_bit_is_found()
check_grown_piece_passes()
