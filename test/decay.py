#!/usr/bin/env python3
"""Damages real files, and checks what the example client and the server make of them."""
import contextlib
import os
import sys
from pathlib import Path
from unittest import mock

sys.dont_write_bytecode = True
from harness import (
    LARGEST_PIECE, PIECE_SIZE, connect, fresh_server, master_path, run_as, upload_m, visit,
)
import client

PIECE = b"small enough to be asked whole"
STORED = Path("alpha/acme/00000")


@contextlib.contextmanager
def verified_copy():
    """Runs a new server, whose only piece alpha has stored and passed a question on."""
    with fresh_server() as staff:
        Path("archive").write_bytes(PIECE)
        client.upload(staff, "acme", "archive", 1, 30)
        staff.request("ASSIGN acme alpha")
        assert [visit("alpha"), visit("alpha")] == [(1, 0, 0), (0, 1, 0)]
        yield


def make_unreadable(path):
    """A link to itself stands in for a bad sector, since even root can't read it."""
    path.unlink()
    path.symlink_to(path.name)


DAMAGES = [
    Path.unlink,
    lambda path: path.write_bytes(b""),
    lambda path: path.write_bytes(PIECE[:-1]),
    lambda path: path.write_bytes(PIECE.upper()),
    lambda path: path.write_bytes(bytes(LARGEST_PIECE + 1)),
]


def check_is_repaired(damage):
    with verified_copy():
        damage(STORED)
        assert [visit("alpha"), visit("alpha")] == [(1, 0, 1), (0, 1, 0)]
        assert [path.read_bytes() for path in STORED.parent.iterdir()] == [PIECE]


def master():
    [path] = Path("data/pieces/acme").iterdir()
    return path


def run_client(name):
    return run_as(name, "visit", name)


def check_master_is_mended(damage):
    with verified_copy():
        damage(master())
        assert [visit("alpha"), visit("alpha")] == [(0, 0, 0), (0, 1, 0)]
        assert master().read_bytes() == PIECE


def check_lost_piece_is_named(damage):
    with verified_copy():
        master().unlink()
        damage(STORED)
        wrong = 0 if STORED.is_file() else 1  # "missing" is wrong, even with no master.
        assert run_client("alpha") == (1, f"received=0 right=0 wrong={wrong}\n", "damaged acme 0\n")

        client.upload(connect("staff"), "acme", "archive", 1, 30)
        assert visit("alpha") == (1, 0, 1 - wrong)
        assert STORED.read_bytes() == PIECE


def check_mending_is_tried_once():
    """The PUT does nothing here, as on a disk that loses whatever is written to it."""
    with verified_copy():
        master().unlink()
        effects = [None, AssertionError("sent again")]
        with mock.patch.object(client.Connection, "put", side_effect=effects):
            assert visit("alpha") == (0, 0, 0)
        assert connect("staff").report()[-1] == "DAMAGED acme 0"


def check_client_carries_on():
    """alpha and the server have both lost two pieces, which bravo has."""
    with fresh_server() as staff:
        upload_m(staff, os.urandom(30 * PIECE_SIZE))
        for name in ["alpha", "bravo"]:
            staff.request(f"ASSIGN m {name}")
            assert run_client(name) == (0, "received=30 right=0 wrong=0\n", "")

        assert run_client("bravo") == (0, "received=0 right=30 wrong=0\n", "")
        for number in [20, 29]:
            lost = Path(f"alpha/m/{number:05}")
            master_path("m", lost.read_bytes()).unlink()
            lost.unlink()

        errors = "damaged m 20\ndamaged m 29\n"
        assert run_client("alpha") == (1, "received=0 right=32 wrong=2\n", errors)
        assert run_client("alpha") == (1, "received=0 right=3 wrong=0\n", errors)
        assert run_client("bravo") == (0, "received=0 right=3 wrong=0\n", "")
        assert run_client("alpha") == (0, "received=2 right=3 wrong=0\n", "")
        assert staff.report()[1].startswith("CUSTODIAN alpha verified=28 pieces=30 visits=4 ")
        assert run_client("alpha") == (0, "received=0 right=5 wrong=0\n", "")
        assert staff.report()[1].startswith("CUSTODIAN alpha verified=30 pieces=30 visits=5 ")


for damage in [*DAMAGES, make_unreadable]:
    check_is_repaired(damage)
    check_lost_piece_is_named(damage)

# The server won't save through a link, so src/scenes/ has the unreadable master.
for damage in DAMAGES:
    check_master_is_mended(damage)

check_mending_is_tried_once()
check_client_carries_on()
