#!/usr/bin/env python3
"""Tries the example client's upload on files that it can't read, or that change under it."""
import os
import sys
from pathlib import Path
from unittest import mock

sys.dont_write_bytecode = True
from run import connect, refusal_of, run_as, running_server

MIB = 1 << 20


def matter_lines(name):
    return [line for line in connect("staff").report() if line.startswith(f"MATTER {name} ")]


def grow(path):
    with open(path, "ab") as file:
        file.write(b"!")


def overwrite(path):
    with open(path, "r+b") as file:
        file.write(b"!")


def check_name_stays_free(name, path):
    code, _, errors = run_as("staff", "upload", name, path, "1", "30")
    assert code == 1 and errors.startswith("failed: ") and matter_lines(name) == [], path
    assert run_as("staff", "upload", name, "case.tar", "1", "30") == (0, "", "")


def check_change_is_noticed(name, change, pieces, taken, piece_size):
    """Changes the file once the server has taken that many of its pieces."""
    path = Path(name)
    path.write_bytes(bytes(pieces * piece_size))
    os.utime(path, (0, 0))  # so that a write shows, however coarse the disk's clock is
    staff = connect("staff")
    request = staff.request

    def request_and_change(line, body=b""):
        reply = request(line, body)
        if line.startswith(f"PUT {name} {taken - 1} " if taken else "OPEN "):
            change(path)
        return reply

    try:
        with mock.patch.object(staff, "request", request_and_change):
            staff.upload(name, path, 1, 30, piece_size)
    except OSError as error:
        assert "changed" in str(error), error
    else:
        raise AssertionError(f"{name} was uploaded")

    assert f" pieces={pieces} uploaded={taken} " in matter_lines(name)[0]
    assert refusal_of(staff, f"ASSIGN {name} alpha") == "incomplete"


Path("case").mkdir()
Path("case.tar").write_bytes(b"an archive")
with running_server():
    check_name_stays_free("acme", "case")
    check_change_is_noticed("big", grow, pieces=3, taken=1, piece_size=MIB)
    check_change_is_noticed("big2", overwrite, pieces=3, taken=1, piece_size=MIB)
