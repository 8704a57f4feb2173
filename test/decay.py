#!/usr/bin/env python3
"""Damages real files, and checks what the example client and the server make of them."""
import contextlib
import os
import sys
import tempfile
from pathlib import Path
from unittest import mock

sys.dont_write_bytecode = True
from run import LARGEST_PIECE, Connection, Refused, connect, running_server

PIECE = b"small enough to be asked whole"
STORED = Path("alpha/acme/00000")
TOP = Path.cwd()


def visit():
    """Returns alpha's counts of pieces received, right answers and wrong answers."""
    return tuple(connect("alpha").visit("alpha").values())


@contextlib.contextmanager
def verified_copy():
    """Runs a new server, whose only piece alpha has stored and passed a question on."""
    os.chdir(tempfile.mkdtemp(dir=TOP))
    Path("archive").write_bytes(PIECE)
    with running_server():
        staff = connect("staff")
        staff.upload("acme", "archive", 1, 30)
        staff.request("ASSIGN acme alpha")
        assert [visit(), visit()] == [(1, 0, 0), (0, 1, 0)]
        yield


def make_unreadable(path):
    """A link to itself stands in for a bad sector, since even root can't read it."""
    path.unlink()
    path.symlink_to(path.name)


DAMAGES = [
    Path.unlink,
    lambda path: path.write_bytes(b""),
    lambda path: path.write_bytes(PIECE[:-1]),
    lambda path: path.write_bytes(PIECE.upper()),
    lambda path: path.write_bytes(bytes(LARGEST_PIECE + 1)),
]


def check_is_repaired(damage):
    with verified_copy():
        damage(STORED)
        assert [visit(), visit()] == [(1, 0, 1), (0, 1, 0)]
        assert [path.read_bytes() for path in STORED.parent.iterdir()] == [PIECE]


def master():
    [path] = Path("data/pieces/acme").iterdir()
    return path


def refusal_of_visit():
    try:
        visit()
    except Refused as refusal:
        return " ".join(refusal.args)


def check_master_is_mended(damage):
    with verified_copy():
        damage(master())
        assert [visit(), visit()] == [(0, 0, 0), (0, 1, 0)]
        assert master().read_bytes() == PIECE


def check_lost_piece_is_named(damage):
    with verified_copy():
        master().unlink()
        damage(STORED)
        refusal = refusal_of_visit()
        assert refusal == "damaged acme 0", refusal

        connect("staff").upload("acme", "archive", 1, 30)
        visit()
        visit()
        assert STORED.read_bytes() == PIECE


def check_mending_is_tried_once():
    """The PUT does nothing here, as on a disk that loses whatever is written to it."""
    with verified_copy():
        master().unlink()
        with mock.patch.object(Connection, "put", side_effect=[None, AssertionError("sent again")]):
            assert visit() == (0, 0, 0)
        assert connect("staff").report()[-1] == "DAMAGED acme 0"


for damage in [*DAMAGES, make_unreadable]:
    check_is_repaired(damage)
    check_lost_piece_is_named(damage)

# The server won't save through a link, so src/main.tests has the unreadable master.
for damage in DAMAGES:
    check_master_is_mended(damage)

check_mending_is_tried_once()
