#!/usr/bin/env python3
"""Opens data folders that earlier versions wrote. Each archive has both firms' folders too.

stuck_visits.tar.gz is from before there were marks, with two visits stuck on a lost master. The
master of acme/0 is gone. alpha is waiting for its repair, and bravo's answer couldn't be judged.

before_audits.tar.gz is from before there were audits. alpha has completed two visits, and bravo is
in its second, with a question open on the whole of acme/0.

before_fetch_counts.tar.gz is from before fetches were counted. Each firm has completed two visits,
an audit has been ordered, and bravo has then fetched acme/0.
"""
import subprocess
import sys
from pathlib import Path

sys.dont_write_bytecode = True
from harness import connect, enter_fresh_folder, refusal_of, running_server, visit
import client

ARCHIVES = Path(__file__).resolve().parent


def unpack(name):
    enter_fresh_folder()
    subprocess.run(["tar", "-xzf", ARCHIVES / f"{name}.tar.gz"], check=True)


unpack("stuck_visits")
with running_server():
    staff, alpha, bravo = map(connect, ["staff", "alpha", "bravo"])
    assert refusal_of(alpha, "NEXT") == "damaged acme 0"
    assert refusal_of(bravo, "NEXT") == "damaged acme 0"
    assert alpha.request("NEXT") == bravo.request("NEXT") == ["DONE", "3"]
    assert refusal_of(staff, "RELEASE alpha") == "damaged acme 0"

    staff.put("acme", 0, b"first piece ")
    assert visit("alpha") == (1, 1, 0)
    assert visit("bravo") == (1, 1, 1)
    assert Path("alpha/acme/00000").read_bytes() == Path("bravo/acme/00000").read_bytes()

unpack("before_audits")
with running_server():
    staff, alpha, bravo = map(connect, ["staff", "alpha", "bravo"])
    assert len(staff.report()) == 3 and refusal_of(staff, "FINDINGS acme") == "missing"
    staff.request("AUDIT acme")
    assert visit("alpha") == visit("bravo") == (0, 2, 0)
    assert staff.findings("acme") == [
        "HOLDER alpha cleared=2 waiting=0 failed=0",
        "HOLDER bravo cleared=1 waiting=1 failed=0",
    ]

unpack("before_fetch_counts")
with running_server():
    assert not any("fetched=" in line for line in connect("staff").report())
    client.fetch(connect("bravo"), "acme", 1, "bravo")

with running_server():
    staff = connect("staff")
    assert " bravo verified=0 pieces=2 visits=2 wrong=0 fetched=1 " in staff.report()[2]
    assert staff.findings("acme")[1:] == ["HOLDER bravo cleared=0 waiting=2 failed=1", "FAILED bravo 1"]
