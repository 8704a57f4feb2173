#!/usr/bin/env python3
"""Tries the example client's upload on files that it can't read, or that change under it."""
import contextlib
import os
import sys
import time
from pathlib import Path
from unittest import mock

sys.dont_write_bytecode = True
from harness import SILENT_SUCCESS, connect, refusal_of, run_as, running_server
import client

MIB = 1 << 20


def matter_lines(name):
    return [line for line in connect("staff").report() if line.startswith(f"MATTER {name} ")]


def grow(path):
    with open(path, "ab") as file:
        file.write(b"!")


def overwrite(path):
    with open(path, "r+b") as file:
        file.write(b"!")


def overwrite_and_backdate(path):
    time.sleep(0.05)  # Only the ctime is left to show it, so the disk's clock has to tick.
    overwrite(path)
    os.utime(path, (0, 0))


def shrink(path):
    os.truncate(path, path.stat().st_size - 1)


def empty(path):
    os.truncate(path, 0)


def replace(path):
    Path("other").write_bytes(b"!" * path.stat().st_size)
    os.utime("other", (0, 0))
    os.replace("other", path)


def check_name_stays_free(name, path):
    code, _, errors = run_as("staff", "upload", name, path, "1", "30")
    assert code == 1 and errors.startswith("failed: ") and matter_lines(name) == [], path
    assert run_as("staff", "upload", name, "case.tar", "1", "30") == SILENT_SUCCESS


def check_unreadable_file_opens_nothing():
    """The faults are injected, since root can read any file."""
    staff = connect("staff")
    bad_disk = mock.mock_open()
    bad_disk().read.side_effect = OSError
    for opener in [mock.Mock(side_effect=PermissionError), bad_disk]:
        with mock.patch("client.open", opener), contextlib.suppress(OSError):
            client.upload(staff, "unread", "case.tar", 1, 30)
            raise AssertionError("an unreadable file was uploaded")
        assert matter_lines("unread") == []


def check_change_is_noticed(name, change, pieces, taken, piece_size):
    """Changes the file once the server has taken that many of its pieces."""
    path = Path(name)
    path.write_bytes(bytes(pieces * piece_size))
    os.utime(path, (0, 0))  # so that a write shows, however coarse the disk's clock is
    staff = connect("staff")
    request = staff.request

    def request_and_change(line, body=b""):
        reply = request(line, body)
        if line.startswith(f"PUT {name} {taken - 1} " if taken else "OPEN "):
            change(path)
        return reply

    try:
        with mock.patch.object(staff, "request", request_and_change):
            client.upload(staff, name, path, 1, 30, piece_size)
    except OSError as error:
        assert "changed" in str(error), error
    else:
        raise AssertionError(f"{name} was uploaded")

    assert f" pieces={pieces} uploaded={taken} " in matter_lines(name)[0]
    assert refusal_of(staff, f"ASSIGN {name} alpha") == "incomplete"


Path("case").mkdir()
Path("case.tar").write_bytes(b"an archive")
with running_server():
    check_name_stays_free("acme", "case")
    check_change_is_noticed("big", grow, pieces=3, taken=1, piece_size=MIB)
    check_change_is_noticed("big2", overwrite, pieces=3, taken=1, piece_size=MIB)

    os.mkfifo("pipe")
    os.symlink("case", "link")
    for number, path in enumerate(["pipe", "link", "absent", "/dev/zero"]):
        check_name_stays_free(f"odd{number}", path)
    check_unreadable_file_opens_nothing()

    for change in [grow, overwrite, overwrite_and_backdate, shrink, empty, replace, os.remove]:
        for pieces in [1, 3]:
            for taken in range(pieces):
                name = f"{change.__name__}-{pieces}-{taken}"
                check_change_is_noticed(name, change, pieces, taken, piece_size=500)
