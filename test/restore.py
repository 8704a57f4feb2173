#!/usr/bin/env python3
"""Checks that the example client's restore never changes who can read an existing file."""
import errno
import os
import stat
import struct
import sys
import tempfile
from pathlib import Path
from unittest import mock

sys.dont_write_bytecode = True
from harness import ARCHIVE, SILENT_SUCCESS, connect, fresh_server, run_as, upload_m

ACCESS_LIST = "system.posix_acl_access"
OTHER_USER, LEGAL_GROUP = 4001, 4002


def list_with_reader(user):
    """Returns an access list that lets one more user read, and the group do nothing."""
    owner, named_user, group, mask, others = 1, 2, 4, 16, 32
    entries = [(owner, 6, -1), (named_user, 4, user), (group, 0, -1), (mask, 4, -1), (others, 0, -1)]
    return struct.pack("<I", 2) + b"".join(struct.pack("<HHi", *entry) for entry in entries)


def permissions(path):
    status = path.stat()
    access_list = os.getxattr(path, ACCESS_LIST) if ACCESS_LIST in os.listxattr(path) else None
    return status.st_uid, status.st_gid, stat.S_IMODE(status.st_mode), access_list


def old_file(owner=-1, mode=0o640, access_list=None):
    path = Path(tempfile.mkdtemp(dir="."), "out")
    path.write_bytes(b"old")
    os.chown(path, owner, LEGAL_GROUP)
    path.chmod(mode)
    if access_list:
        os.setxattr(path, ACCESS_LIST, access_list)
    return path


def check_folder(path, contents, expected):
    assert list(path.parent.iterdir()) == [path] and path.read_bytes() == contents
    assert permissions(path) == expected, (permissions(path), expected)


def check_permissions_are_kept(path):
    before = permissions(path)
    assert run_as("staff", "restore", "m", path) == SILENT_SUCCESS
    check_folder(path, ARCHIVE, before)


def check_nobody_gains_access(path, change=lambda: None):
    """Looks at the hidden file after every call into the system. `change` comes partway through."""
    staff = connect("staff")
    get = staff.get
    expected = permissions(path)
    looks = []

    def get_and_change(matter, number):
        nonlocal expected
        if number == 10:
            change()
            expected = permissions(path)
        return get(matter, number)

    def look(_frame, event, _function):
        for hidden in path.parent.glob(".*") if event == "c_return" else []:
            owner, _, mode, _ = permissions(hidden)
            is_private = mode & (0o044 if owner == os.geteuid() else 0o444) == 0
            looks.append(is_private or permissions(hidden) == expected)

    staff.get = get_and_change
    sys.setprofile(look)
    staff.restore("m", path)
    sys.setprofile(None)
    assert looks and all(looks), f"others could read the hidden file for {expected}"
    check_folder(path, ARCHIVE, expected)


def check_file_is_left(path, call, effect):
    """The refusal is injected, since root may give a file to anyone."""
    before = permissions(path)
    try:
        with mock.patch(call, side_effect=effect):
            connect("staff").restore("m", path)
    except OSError:
        check_folder(path, b"old", before)
    else:
        raise AssertionError(f"the restore succeeded without {call}")


try:
    old_file(OTHER_USER, access_list=list_with_reader(4003))
except OSError as error:
    if error.errno not in [errno.EPERM, errno.EINVAL, errno.ENOTSUP]:
        raise
    Path(os.environ["SKIP_FILE"]).write_text("it needs root, and a disk that has access lists")
    sys.exit()

with fresh_server() as connection:
    upload_m(connection)
    check_permissions_are_kept(old_file())
    check_permissions_are_kept(old_file(access_list=list_with_reader(4003)))
    check_file_is_left(old_file(OTHER_USER), "os.fchown", PermissionError)

    os.umask(0)
    kinds = [{"mode": mode} for mode in [0, 0o040, 0o400, 0o604, 0o640, 0o666, 0o6750]]
    for kind in [*kinds, {"access_list": list_with_reader(4003)}]:
        for owner in [-1, OTHER_USER]:
            path = old_file(owner, **kind)
            check_nobody_gains_access(path)
            os.setxattr(path.parent, "system.posix_acl_default", list_with_reader(4004))
            check_nobody_gains_access(path)
            check_nobody_gains_access(path, lambda: path.chmod(0o600))

    # Some disks refuse a change, and some ignore it.
    for call in ["os.fchown", "os.fchmod", "os.setxattr"]:
        for effect in [PermissionError, None]:
            access_list = list_with_reader(4003) if call == "os.setxattr" else None
            check_file_is_left(old_file(access_list=access_list), call, effect)

    os.umask(0o027)
    connect("staff").restore("m", "new")
    assert permissions(Path("new"))[2] == 0o640
