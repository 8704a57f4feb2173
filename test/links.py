#!/usr/bin/env python3
"""Moves parts of the data folder, leaves symbolic links in their places, and starts the server."""
import contextlib
import os
import subprocess
import sys
from pathlib import Path

sys.dont_write_bytecode = True
from harness import (
    ARCHIVE, PIECES, SILENT_SUCCESS, connect, master_path, refusal_of, run_as, running_server,
    settled_pair, start_server,
)

MASTER_5 = master_path("m", PIECES[5])
MATTER = MASTER_5.parent
MASTERS = MATTER.parent


def absolute(link, place):
    link.symlink_to(place.absolute())


def relative(link, place):
    link.symlink_to(os.path.relpath(place, link.parent))


def dangling(link, place):
    """This is a link to a disk that isn't mounted."""
    absolute(link, place.with_name("unmounted") / "pieces")


def chained(link, place):
    hop = link.with_name("hop")
    hop.unlink(missing_ok=True)
    absolute(hop, place)
    relative(link, hop)


@contextlib.contextmanager
def moved(path, place, make_link=absolute):
    path.rename(place)
    make_link(path, place)
    yield
    path.unlink()
    place.rename(path)


def check_is_refused(link):
    with start_server(stderr=subprocess.PIPE) as server:
        try:
            assert server.stdout.readline() == b"", f"the server started with a link at {link}"
            assert server.wait(30) == 2
            assert f"{link} is a symbolic link" in server.stderr.read().decode().replace('"', "")
        finally:
            server.kill()


def check_masters_are_good():
    with running_server():
        # The report comes first, since a restore would clear any marks.
        assert not any(line.startswith("DAMAGED") for line in connect("staff").report())
        assert run_as("staff", "restore", "m", "out") == SILENT_SUCCESS
        assert Path("out").read_bytes() == ARCHIVE


with settled_pair():
    pass  # It leaves the data folder that the rest of this script moves about.

for link in [MASTERS, MATTER, MASTER_5]:
    for make_link in [absolute, relative, chained, dangling]:
        with moved(link, Path("data2"), make_link):
            check_is_refused(link)

    for make_link in [absolute, relative, chained]:
        with moved(link, link.with_name("beside"), make_link):
            check_masters_are_good()

# These stay in the data folder, but the server can't follow them either.
for link, place in [(MATTER, "data/above"), (MASTER_5, "data/above"), (MASTER_5, "data/pieces/above")]:
    with moved(link, Path(place)):
        check_is_refused(link)

# A link that works hides none behind it.
for folder in [Path("data"), MASTERS, MATTER]:
    with moved(folder, folder.with_name("beside")):
        check_masters_are_good()
        with moved(MASTER_5, Path("disk")):
            check_is_refused(MASTER_5)

# Real damage doesn't stop the server, even where it stops the search for links.
for damage in [lambda path, _: path.touch(), lambda path, _: path.symlink_to(path.name)]:
    for path in [MASTERS, MATTER, MASTER_5]:
        with moved(path, Path("disk"), damage), running_server():
            assert refusal_of(connect("staff"), "GET m 5") == "damaged m 5"
