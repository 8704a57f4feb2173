#!/usr/bin/env python3
"""Tries the example client's restore: what it writes, and who can read that."""
import errno
import os
import stat
import struct
import sys
import tempfile
from pathlib import Path
from unittest import mock

sys.dont_write_bytecode = True
from harness import (
    ARCHIVE, GARBLED_REPLIES, PIECES, SILENT_SUCCESS, check_reply_is_rejected, connect, fresh_server,
    master_path, refusal_of, run_as, settled_pair, upload_m,
)
import client

MASTER_5 = master_path("m", PIECES[5])
OUT = Path("restored/out")
ACCESS_LIST = "system.posix_acl_access"
OTHER_USER, LEGAL_GROUP = 4001, 4002


def restore(matter, path=OUT):
    return run_as("staff", "restore", matter, path)


def restored_files():
    return {path: path.read_bytes() for path in OUT.parent.iterdir()}


def check_archive_is_restored(staff):
    report = staff.report()
    for number, size in [(0, "500"), (19, "200")]:
        assert staff.request(f"GET m {number}") == ["OK", size, client.sha256(PIECES[number])]
        assert staff.input.read(int(size)) == PIECES[number]
    assert restore("m") == SILENT_SUCCESS and restored_files() == {OUT: ARCHIVE}
    assert staff.report() == report


def check_only_contents_are_replaced(_staff):
    OUT.touch(0o600)
    Path("link").symlink_to(OUT)
    assert restore("m", "link") == SILENT_SUCCESS and restored_files() == {OUT: ARCHIVE}
    assert OUT.stat().st_mode & 0o777 == 0o600

    os.mkfifo("pipe")
    assert restore("m", "pipe")[0] == 1 and Path("pipe").is_fifo()


def check_unfinished_upload_is_refused(staff):
    staff.request("OPEN half 1000 500 1 30")
    staff.put("half", 0, PIECES[0])
    assert staff.get("half", 0) == PIECES[0]
    for matter in ["half", "nope", "alpha"]:
        assert restore(matter) == (1, "", "refused: missing\n") and restored_files() == {}


def check_damage_leaves_the_file(staff):
    MASTER_5.write_bytes(bytes([PIECES[5][0] ^ 1]) + PIECES[5][1:])
    OUT.write_bytes(b"old")
    assert restore("m") == (1, "", "refused: damaged m 5\n") and restored_files() == {OUT: b"old"}
    assert staff.report()[-1] == "DAMAGED m 5"


def check_holder_mends_for_a_restore(_staff):
    MASTER_5.unlink()
    bravo = connect("bravo")
    assert bravo.request("VISIT") == ["OK", "3"]
    for _ in range(2):
        assert run_as("bravo", "fetch", "m", "5", "bravo") == (1, "", "refused: damaged m 5\n")
    assert refusal_of(bravo, "NEXT") == "damaged m 5" and client.mend(bravo, "bravo", "m", 5)
    assert restore("m") == SILENT_SUCCESS and restored_files() == {OUT: ARCHIVE}


def check_garbled_piece_leaves_the_file(staff):
    OUT.write_bytes(b"old")
    with mock.patch("client.piece_count", return_value=1):
        for reply in GARBLED_REPLIES:
            check_reply_is_rejected(staff, reply, lambda: client.restore(staff, "m", OUT))
            assert restored_files() == {OUT: b"old"}


def list_with_reader(user):
    """Returns an access list that lets one more user read, and the group do nothing."""
    owner, named_user, group, mask, others = 1, 2, 4, 16, 32
    entries = [(owner, 6, -1), (named_user, 4, user), (group, 0, -1), (mask, 4, -1), (others, 0, -1)]
    return struct.pack("<I", 2) + b"".join(struct.pack("<HHi", *entry) for entry in entries)


def permissions(path):
    status = path.stat()
    access_list = os.getxattr(path, ACCESS_LIST) if ACCESS_LIST in os.listxattr(path) else None
    return status.st_uid, status.st_gid, stat.S_IMODE(status.st_mode), access_list


def old_file(owner=-1, mode=0o640, access_list=None):
    path = Path(tempfile.mkdtemp(dir="."), "out")
    path.write_bytes(b"old")
    os.chown(path, owner, LEGAL_GROUP)
    path.chmod(mode)
    if access_list:
        os.setxattr(path, ACCESS_LIST, access_list)
    return path


def check_folder(path, contents, expected):
    assert list(path.parent.iterdir()) == [path] and path.read_bytes() == contents
    assert permissions(path) == expected, (permissions(path), expected)


def check_permissions_are_kept(path):
    before = permissions(path)
    assert restore("m", path) == SILENT_SUCCESS
    check_folder(path, ARCHIVE, before)


def check_nobody_gains_access(path, change=lambda: None):
    """Looks at the hidden file after every call into the system. `change` comes partway through."""
    staff = connect("staff")
    get = staff.get
    expected = permissions(path)
    looks = []

    def get_and_change(matter, number):
        nonlocal expected
        if number == 10:
            change()
            expected = permissions(path)
        return get(matter, number)

    def look(_frame, event, _function):
        for hidden in path.parent.glob(".*") if event == "c_return" else []:
            owner, _, mode, _ = permissions(hidden)
            is_private = mode & (0o044 if owner == os.geteuid() else 0o444) == 0
            looks.append(is_private or permissions(hidden) == expected)

    staff.get = get_and_change
    sys.setprofile(look)
    client.restore(staff, "m", path)
    sys.setprofile(None)
    assert looks and all(looks), f"others could read the hidden file for {expected}"
    check_folder(path, ARCHIVE, expected)


def check_file_is_left(path, call, effect):
    """The refusal is injected, since root may give a file to anyone."""
    before = permissions(path)
    try:
        with mock.patch(call, side_effect=effect):
            client.restore(connect("staff"), "m", path)
    except OSError:
        check_folder(path, b"old", before)
    else:
        raise AssertionError(f"the restore succeeded without {call}")


for check in [
    check_archive_is_restored,
    check_only_contents_are_replaced,
    check_unfinished_upload_is_refused,
    check_damage_leaves_the_file,
    check_holder_mends_for_a_restore,
    check_garbled_piece_leaves_the_file,
]:
    with settled_pair() as connection:
        OUT.parent.mkdir()
        check(connection)

# The checks of who can read the file come last, since not every machine can run them.
try:
    old_file(OTHER_USER, access_list=list_with_reader(4003))
except OSError as error:
    if error.errno not in [errno.EPERM, errno.EINVAL, errno.ENOTSUP]:
        raise
    reason = "its checks of permissions need root, and a disk that has access lists"
    Path(os.environ["SKIP_FILE"]).write_text(reason)
    sys.exit()

with fresh_server() as connection:
    upload_m(connection)
    check_permissions_are_kept(old_file())
    check_permissions_are_kept(old_file(access_list=list_with_reader(4003)))
    check_file_is_left(old_file(OTHER_USER), "os.fchown", PermissionError)

    os.umask(0)
    kinds = [{"mode": mode} for mode in [0, 0o040, 0o400, 0o604, 0o640, 0o666, 0o6750]]
    for kind in [*kinds, {"access_list": list_with_reader(4003)}]:
        for owner in [-1, OTHER_USER]:
            path = old_file(owner, **kind)
            check_nobody_gains_access(path)
            os.setxattr(path.parent, "system.posix_acl_default", list_with_reader(4004))
            check_nobody_gains_access(path)
            check_nobody_gains_access(path, lambda: path.chmod(0o600))

    # Some disks refuse a change, and some ignore it.
    for call in ["os.fchown", "os.fchmod", "os.setxattr"]:
        for effect in [PermissionError, None]:
            access_list = list_with_reader(4003) if call == "os.setxattr" else None
            check_file_is_left(old_file(access_list=access_list), call, effect)

    os.umask(0o027)
    client.restore(connect("staff"), "m", "new")
    assert permissions(Path("new"))[2] == 0o640
