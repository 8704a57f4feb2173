#!/usr/bin/env python3
"""A small client for staff and custodians. The token comes from TOKEN.

For TLS, set TLS_CA to a file with the certificate that the server's has to chain to.

usage: client.py HOST:PORT upload MATTER FILE COPIES DAYS    (staff)
       client.py HOST:PORT assign MATTER CUSTODIAN           (staff)
       client.py HOST:PORT report                            (staff)
       client.py HOST:PORT release CUSTODIAN                 (staff)
       client.py HOST:PORT audit MATTER                      (staff)
       client.py HOST:PORT findings MATTER                   (staff)
       client.py HOST:PORT restore MATTER FILE               (staff)
       client.py HOST:PORT visit FOLDER                      (custodians)
       client.py HOST:PORT fetch MATTER PIECE FOLDER         (custodians)
"""
import collections
import contextlib
import errno
import hashlib
import os
import re
import socket
import ssl
import stat
import sys
from pathlib import Path

MAX_PIECES = 65_536
MAX_PIECE_SIZE = 16 << 20
ACCESS_LISTS = {"system.posix_acl_access", "system.nfs4_acl"}

Permissions = collections.namedtuple("Permissions", "owner group mode access_lists")


class Refused(Exception):
    """The server replied with ERR. The arguments are the words after it."""


class Unmended(Exception):
    """A visit was completed, but our copies couldn't mend the masters of these pieces."""

    def __init__(self, counts, pieces):
        super().__init__(counts, pieces)
        self.counts, self.pieces = counts, pieces


def sha256(data):
    return hashlib.sha256(data).hexdigest()


class Connection:
    """Speaks the protocol. It knows nothing of files, or of jobs that take several commands."""

    def __init__(self, address, role, token):
        host, port = address.rsplit(":", 1)
        self.socket = socket.create_connection((host, int(port)), timeout=600)
        if authority := os.environ.get("TLS_CA"):
            context = ssl.create_default_context(cafile=authority)
            self.socket = context.wrap_socket(self.socket, server_hostname=host)
        self.input = self.socket.makefile("rb")
        self.request(f"{role} {token}")

    def read_line(self):
        line = self.input.readline()
        if not line.endswith(b"\n"):
            raise ConnectionError("the server hung up")
        return line.decode().rstrip("\n")

    def request(self, line, body=b""):
        """Returns the words of the reply's first line."""
        self.socket.sendall(line.encode() + b"\n" + body)
        words = self.read_line().split(" ")
        if words[0] == "ERR":
            raise Refused(*words[1:])
        return words

    def put(self, matter, number, piece):
        self.request(f"PUT {matter} {number} {len(piece)} {sha256(piece)}", piece)

    def read_piece(self, size, digest):
        piece = self.input.read(int(size))
        if sha256(piece) != digest:
            raise ConnectionError("a piece was damaged on its way here")
        return piece

    def get(self, matter, number):
        _, size, digest = self.request(f"GET {matter} {number}")
        return self.read_piece(size, digest)

    def listing(self, line):
        _, count = self.request(line)
        return [self.read_line() for _ in range(int(count))]

    def report(self):
        return self.listing("REPORT")

    def findings(self, matter):
        return self.listing(f"FINDINGS {matter}")


# Files and their permissions

def permissions_of(file):
    """Takes a path or a descriptor, and returns None if there's no such file."""
    try:
        status = os.stat(file)
    except FileNotFoundError:
        return None
    mode = stat.S_IMODE(status.st_mode)
    return Permissions(status.st_uid, status.st_gid, mode, access_lists_of(file))


def access_lists_of(file):
    if not hasattr(os, "listxattr"):
        raise OSError("can't keep the file's access list on this system")
    try:
        names = os.listxattr(file)
    except OSError as error:
        if error.errno != errno.ENOTSUP:
            raise
        return {}
    return {name: os.getxattr(file, name) for name in names if name in ACCESS_LISTS}


def set_owners(descriptor, permissions):
    try:
        os.fchown(descriptor, permissions.owner, permissions.group)
    except OSError as error:
        raise OSError(f"can't keep the file's owner and group: {error}") from error


def set_permissions(descriptor, permissions):
    """The mode comes last, or it would let in the wrong group, or a list from the folder."""
    set_owners(descriptor, permissions)
    for name in access_lists_of(descriptor).keys() - permissions.access_lists.keys():
        os.removexattr(descriptor, name)
    for name, entries in permissions.access_lists.items():
        os.setxattr(descriptor, name, entries)
    os.fchmod(descriptor, permissions.mode)
    if permissions_of(descriptor) != permissions:  # Some disks ignore such changes.
        raise OSError("can't keep the file's owner, group, mode and access list")


@contextlib.contextmanager
def replacing(path, mode=0o666):
    """Gives a new file, which takes the path's place only if the `with` succeeds."""
    new = path.with_name(f".{os.urandom(8).hex()}.part")  # A fetch may run beside a visit.
    try:
        with open(new, "xb", opener=lambda name, flags: os.open(name, flags, mode)) as file:
            yield file
            file.flush()
            os.fsync(file.fileno())
        new.replace(path)
    finally:
        new.unlink(missing_ok=True)


@contextlib.contextmanager
def replacing_contents(path):
    """Like `replacing`, but it follows links, and an existing file keeps its permissions."""
    path = Path(os.path.realpath(path))
    if path.exists() and not path.is_file():
        raise OSError(f"{path} isn't a regular file")

    # Mode 0 keeps everyone out until the new file has the old one's permissions. Whoever opened it
    # before then could go on reading it afterward.
    kept = permissions_of(path)
    with replacing(path, mode=0 if kept else 0o666) as file:
        if kept:
            set_owners(file.fileno(), kept)  # If this will fail, don't download first.
        yield file

        file.flush()  # A later write could clear the set-ID bits.
        if kept := permissions_of(path) or kept:  # They may have changed meanwhile.
            set_permissions(file.fileno(), kept)


def store(path, piece):
    """Writes a new file, since the old one may be on a bad part of the disk."""
    path.parent.mkdir(parents=True, exist_ok=True)
    with replacing(path) as file:
        file.write(piece)


def piece_path(folder, matter, number):
    """The names are padded so that `cat MATTER/*` rebuilds the archive."""
    if not re.fullmatch(r"[a-z0-9_-]+", matter):
        raise ConnectionError("the server sent a bad name")
    return Path(folder, matter, f"{int(number):05}")


# Staff's jobs

def upload(connection, matter, path, copies, days, piece_size=None):
    """Sends every piece, so that running it again also mends the server's masters."""
    before = os.stat(path)
    if not stat.S_ISREG(before.st_mode):
        raise OSError(f"{path} isn't a regular file")

    size = before.st_size
    piece_size = piece_size or max(1 << 20, -(-size // MAX_PIECES))
    with open(path, "rb") as archive:
        archive.read(1)  # OPEN takes the name for good, so first see that reading works.
        archive.seek(0)
        _, count, _ = connection.request(f"OPEN {matter} {size} {piece_size} {copies} {days}")
        for number in range(int(count)):
            piece = archive.read(piece_size)
            if has_changed(path, before):
                raise OSError(f"the file changed during the upload: {path}")
            connection.put(matter, number, piece)


def has_changed(path, before):
    """The ctime gives away a writer that puts the mtime back, as `cp -p` does."""
    try:
        now = os.stat(path)
    except FileNotFoundError:
        return True
    fields = ["st_dev", "st_ino", "st_size", "st_mtime_ns", "st_ctime_ns"]
    return any(getattr(now, field) != getattr(before, field) for field in fields)


def piece_count(connection, matter):
    """This takes a report, since GET's "missing" could be the end or an unfinished upload."""
    for kind, name, *fields in map(str.split, connection.report()):
        if (kind, name) == ("MATTER", matter):
            return int(dict(field.split("=") for field in fields)["pieces"])
    raise Refused("missing")


def restore(connection, matter, path):
    """Writes the whole archive, or else leaves the file as it was."""
    count = piece_count(connection, matter)
    with replacing_contents(path) as archive:
        for number in range(count):
            archive.write(connection.get(matter, number))


# Custodians' jobs

def fetch(connection, matter, number, folder):
    piece = connection.get(matter, number)
    store(piece_path(folder, matter, number), piece)


def visit(connection, folder):
    """Makes one visit, and counts the pieces received and the right and wrong answers."""
    counts = collections.Counter(received=0, right=0, wrong=0)
    unmended = []
    connection.request("VISIT")
    while True:
        try:
            task = connection.request("NEXT")
            if task[0] == "DONE":
                break
            counts[do_task(connection, folder, *task)] += 1
        except Refused as refusal:
            reason, *piece = refusal.args
            if reason != "damaged":
                raise
            if not mend(connection, folder, *piece):
                unmended.append(piece)

    if unmended:
        raise Unmended(counts, unmended)
    return counts


def mend(connection, folder, matter, number):
    """Offers our copy in place of a damaged master, and returns whether it was taken."""
    path = piece_path(folder, matter, number)
    try:
        # The server would hang up on a size that no piece can have, and so end the visit.
        if not 1 <= path.stat().st_size <= MAX_PIECE_SIZE:
            return False
        connection.put(matter, number, path.read_bytes())
    except (Refused, OSError):
        return False
    return True


def do_task(connection, folder, kind, task_id, matter, number, *rest):
    path = piece_path(folder, matter, number)
    if kind == "SEND":
        store(path, connection.read_piece(*rest))
        connection.request(f"GOT {task_id}")
        return "received"

    offset, length = map(int, rest)
    try:
        with open(path, "rb") as file:
            file.seek(offset)
            checksum = sha256(task_id.encode() + file.read(length))
    except OSError:  # A piece that can't be read needs a repair as much as one that's gone.
        checksum = "missing"
    return connection.request(f"ANSWER {task_id} {checksum}")[1]


# The command line

def print_counts(counts):
    print(" ".join(f"{name}={count}" for name, count in counts.items()))


def main(arguments, token):
    match arguments:
        case [address, "visit", folder]:
            print_counts(visit(Connection(address, "CUSTODIAN", token), folder))
        case [address, "fetch", matter, number, folder]:
            fetch(Connection(address, "CUSTODIAN", token), matter, number, folder)
        case [address, "upload", matter, path, copies, days]:
            upload(Connection(address, "STAFF", token), matter, path, copies, days)
        case [address, "assign", matter, custodian]:
            Connection(address, "STAFF", token).request(f"ASSIGN {matter} {custodian}")
        case [address, "release", custodian]:
            Connection(address, "STAFF", token).request(f"RELEASE {custodian}")
        case [address, "report"]:
            print("\n".join(Connection(address, "STAFF", token).report()))
        case [address, "audit", matter]:
            Connection(address, "STAFF", token).request(f"AUDIT {matter}")
        case [address, "findings", matter]:
            print("\n".join(Connection(address, "STAFF", token).findings(matter)))
        case [address, "restore", matter, path]:
            restore(Connection(address, "STAFF", token), matter, path)
        case _:
            sys.exit(__doc__)


if __name__ == "__main__":
    try:
        main(sys.argv[1:], os.environ.get("TOKEN") or sys.exit(__doc__))
    except Refused as refusal:
        sys.exit("refused: " + " ".join(refusal.args))
    except Unmended as unmended:
        print_counts(unmended.counts)
        sys.exit("\n".join(f"damaged {matter} {number}" for matter, number in unmended.pieces))
    except OSError as error:
        sys.exit(f"failed: {error}")
