#!/usr/bin/env python3
"""Tries the example client's restore and fetch, on a matter whose last piece is short."""
import contextlib
import io
import os
import sys
from pathlib import Path
from unittest import mock

sys.dont_write_bytecode = True
from harness import (
    ARCHIVE, PIECES, SILENT_SUCCESS, connect, fresh_server, master_path, refusal_of, run_as,
    running_server, settled_pair, visit,
)
from client import sha256

MASTER_5 = master_path("m", PIECES[5])
OUT = Path("restored/out")


def restore(matter, path=OUT):
    return run_as("staff", "restore", matter, path)


def restored_files():
    return {path: path.read_bytes() for path in OUT.parent.iterdir()}


def check_archive_is_restored(staff):
    report = staff.report()
    for number, size in [(0, "500"), (19, "200")]:
        assert staff.request(f"GET m {number}") == ["OK", size, sha256(PIECES[number])]
        assert staff.input.read(int(size)) == PIECES[number]
    assert restore("m") == SILENT_SUCCESS and restored_files() == {OUT: ARCHIVE}
    assert staff.report() == report


def check_only_contents_are_replaced(_staff):
    OUT.touch(0o600)
    Path("link").symlink_to(OUT)
    assert restore("m", "link") == SILENT_SUCCESS and restored_files() == {OUT: ARCHIVE}
    assert OUT.stat().st_mode & 0o777 == 0o600

    os.mkfifo("pipe")
    assert restore("m", "pipe")[0] == 1 and Path("pipe").is_fifo()


def check_unfinished_upload_is_refused(staff):
    staff.request("OPEN half 1000 500 1 30")
    staff.put("half", 0, PIECES[0])
    assert staff.get("half", 0) == PIECES[0]
    for matter in ["half", "nope", "alpha"]:
        assert restore(matter) == (1, "", "refused: missing\n") and restored_files() == {}


def check_damage_leaves_the_file(staff):
    MASTER_5.write_bytes(bytes([PIECES[5][0] ^ 1]) + PIECES[5][1:])
    OUT.write_bytes(b"old")
    assert restore("m") == (1, "", "refused: damaged m 5\n") and restored_files() == {OUT: b"old"}
    assert staff.report()[-1] == "DAMAGED m 5"


def check_holder_mends_for_a_restore(_staff):
    MASTER_5.unlink()
    bravo = connect("bravo")
    assert bravo.request("VISIT") == ["OK", "3"]
    for _ in range(2):
        assert run_as("bravo", "fetch", "m", "5", "bravo") == (1, "", "refused: damaged m 5\n")
    assert refusal_of(bravo, "NEXT") == "damaged m 5" and bravo.mend("bravo", "m", 5)
    assert restore("m") == SILENT_SUCCESS and restored_files() == {OUT: ARCHIVE}


def check_lost_piece_is_fetched(staff):
    stored = Path("bravo/m/00007")
    stored.unlink()
    assert run_as("bravo", "fetch", "m", "7", "bravo") == SILENT_SUCCESS
    assert stored.read_bytes() == PIECES[7]
    assert [visit("bravo")[0] for _ in range(10)] == [0] * 10
    assert staff.report()[2].startswith("CUSTODIAN bravo verified=20 pieces=20 visits=12 wrong=0 ")
    for number, reason in [("20", "missing"), ("seven", "syntax")]:
        assert run_as("bravo", "fetch", "m", number, "bravo") == (1, "", f"refused: {reason}\n")


def check_garbled_piece_is_not_kept(staff):
    OUT.write_bytes(b"old")
    staff.socket = mock.Mock()
    staff.piece_count = lambda _: 1
    for body in [b"abcX", b"abc"]:
        for command in [lambda: staff.restore("m", OUT), lambda: staff.fetch("m", 0, OUT.parent)]:
            staff.input = io.BytesIO(f"OK 4 {sha256(b'abcd')}\n".encode() + body)
            with contextlib.suppress(ConnectionError):
                command()
                raise AssertionError("a garbled piece was accepted")
            assert restored_files() == {OUT: b"old"}


def check_answer_cannot_be_fetched():
    """bravo holds the same bytes three times over."""

    def check_refusals(*connections):
        for connection in connections:
            for piece in ["a 0", "a 9", "b 0", "c 0"]:
                assert refusal_of(connection, f"GET {piece}") == "unanswered", piece
            assert refusal_of(connection, "GET c 10") == "missing"
            assert refusal_of(connection, "GET nope 0") == "denied"

    with fresh_server() as staff:
        Path("archive").write_bytes(ARCHIVE)
        bravo = connect("bravo")
        for matter, piece_size in [("a", 500), ("b", 500), ("c", 1_000)]:
            staff.upload(matter, "archive", 1, 30, piece_size)
            staff.request(f"ASSIGN {matter} bravo")
        for _ in range(2):
            visit("bravo")
        staff.request("AUDIT a")
        bravo.request("VISIT")
        kind, task_id, *question = bravo.request("NEXT")
        assert (kind, question) == ("ASK", ["a", "0", "0", "500"])
        check_refusals(bravo, connect("bravo"))

    with running_server():
        staff, bravo = connect("staff"), connect("bravo")
        check_refusals(bravo)
        assert staff.get("a", 0) == PIECES[0]
        assert " bravo verified=50 pieces=50 visits=2 wrong=0 release=" in staff.report()[3]
        assert bravo.request(f"ANSWER {task_id} missing") == ["OK", "wrong"]
        assert bravo.get("b", 0) == PIECES[0]
        assert " wrong=1 fetched=1 " in staff.report()[3]


for check in [
    check_archive_is_restored,
    check_only_contents_are_replaced,
    check_unfinished_upload_is_refused,
    check_damage_leaves_the_file,
    check_holder_mends_for_a_restore,
    check_lost_piece_is_fetched,
    check_garbled_piece_is_not_kept,
]:
    with settled_pair() as connection:
        OUT.parent.mkdir()
        check(connection)

check_answer_cannot_be_fetched()
