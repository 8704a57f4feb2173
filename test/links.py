#!/usr/bin/env python3
"""Moves parts of the data folder, leaves symbolic links in their places, and starts the server."""
import contextlib
import os
import subprocess
import sys
from pathlib import Path

sys.dont_write_bytecode = True
from run import connect, run_as, running_server, start_server
from client import sha256

ARCHIVE = os.urandom(9_700)
PIECES = Path("data/pieces")
MATTER = PIECES / "m"
MASTER_5 = MATTER / sha256(ARCHIVE[2_500:3_000])


@contextlib.contextmanager
def moved(path, place):
    path.rename(place)
    path.symlink_to(place.absolute())
    yield
    path.unlink()
    place.rename(path)


def check_is_refused(link):
    with start_server(stderr=subprocess.PIPE) as server:
        try:
            assert server.stdout.readline() == b"", f"the server started with a link at {link}"
            assert server.wait(30) == 2
            assert f"{link} is a symbolic link" in server.stderr.read().decode().replace('"', "")
        finally:
            server.kill()


def check_masters_are_good():
    with running_server():
        # The report comes first, since a restore would clear any marks.
        assert not any(line.startswith("DAMAGED") for line in connect("staff").report())
        assert run_as("staff", "restore", "m", "out") == (0, "", "")
        assert Path("out").read_bytes() == ARCHIVE


Path("archive").write_bytes(ARCHIVE)
with running_server():
    staff = connect("staff")
    staff.upload("m", "archive", 1, 30, 500)
    for name in ["alpha", "bravo"]:
        staff.request(f"ASSIGN m {name}")
        for _ in range(2):
            connect(name).visit(name)

for link in [PIECES, MATTER, MASTER_5]:
    with moved(link, Path("disk")):
        check_is_refused(link)

with moved(Path("data"), Path("disk")):
    check_masters_are_good()
