#!/usr/bin/env python3
"""Tries a holder's fetches, with the example client and on plain connections."""
import sys
from pathlib import Path

sys.dont_write_bytecode = True
from harness import (
    ARCHIVE, GARBLED_REPLIES, PIECES, SILENT_SUCCESS, check_reply_is_rejected, connect, fresh_server,
    refusal_of, run_as, running_server, settled_pair, visit,
)
import client


def check_lost_piece_is_fetched(staff):
    stored = Path("bravo/m/00007")
    stored.unlink()
    assert run_as("bravo", "fetch", "m", "7", "bravo") == SILENT_SUCCESS
    assert stored.read_bytes() == PIECES[7]
    assert [visit("bravo")[0] for _ in range(10)] == [0] * 10
    assert staff.report()[2].startswith("CUSTODIAN bravo verified=20 pieces=20 visits=12 wrong=0 ")
    for number, reason in [("20", "missing"), ("seven", "syntax")]:
        assert run_as("bravo", "fetch", "m", number, "bravo") == (1, "", f"refused: {reason}\n")


def check_garbled_piece_is_not_kept():
    bravo, folder = connect("bravo"), Path("garbled")
    folder.mkdir()
    for reply in GARBLED_REPLIES:
        check_reply_is_rejected(bravo, reply, lambda: client.fetch(bravo, "m", 0, folder))
        assert list(folder.iterdir()) == []


def check_answer_cannot_be_fetched():
    """bravo holds the same bytes three times over."""

    def check_refusals(*connections):
        for connection in connections:
            for piece in ["a 0", "a 9", "b 0", "c 0"]:
                assert refusal_of(connection, f"GET {piece}") == "unanswered", piece
            assert refusal_of(connection, "GET c 10") == "missing"
            assert refusal_of(connection, "GET nope 0") == "denied"

    with fresh_server() as staff:
        Path("archive").write_bytes(ARCHIVE)
        bravo = connect("bravo")
        for matter, piece_size in [("a", 500), ("b", 500), ("c", 1_000)]:
            client.upload(staff, matter, "archive", 1, 30, piece_size)
            staff.request(f"ASSIGN {matter} bravo")
        for _ in range(2):
            visit("bravo")
        staff.request("AUDIT a")
        bravo.request("VISIT")
        kind, task_id, *question = bravo.request("NEXT")
        assert (kind, question) == ("ASK", ["a", "0", "0", "500"])
        check_refusals(bravo, connect("bravo"))

    with running_server():
        staff, bravo = connect("staff"), connect("bravo")
        check_refusals(bravo)
        assert staff.get("a", 0) == PIECES[0]
        assert " bravo verified=50 pieces=50 visits=2 wrong=0 release=" in staff.report()[3]
        assert bravo.request(f"ANSWER {task_id} missing") == ["OK", "wrong"]
        assert bravo.get("b", 0) == PIECES[0]
        assert " wrong=1 fetched=1 " in staff.report()[3]


with settled_pair() as connection:
    check_lost_piece_is_fetched(connection)
    check_garbled_piece_is_not_kept()

check_answer_cannot_be_fetched()
