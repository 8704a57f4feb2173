#!/usr/bin/env python3
"""Opens data that was saved before there were marks, with two visits stuck on a lost master.

stuck_visits.tar.gz has the data folder that the program wrote then, and both firms' folders. The
master of acme/0 is gone. alpha is waiting for its repair, and bravo's answer couldn't be judged.
"""
import subprocess
import sys
from pathlib import Path

sys.dont_write_bytecode = True
from run import connect, refusal_of, running_server

subprocess.run(["tar", "-xzf", Path(__file__).with_name("stuck_visits.tar.gz")], check=True)
with running_server():
    staff, alpha, bravo = map(connect, ["staff", "alpha", "bravo"])
    assert refusal_of(alpha, "NEXT") == "damaged acme 0"
    assert refusal_of(bravo, "NEXT") == "damaged acme 0"
    assert alpha.request("NEXT") == bravo.request("NEXT") == ["DONE", "3"]
    assert refusal_of(staff, "RELEASE alpha") == "damaged acme 0"

    staff.put("acme", 0, b"first piece ")
    assert tuple(alpha.visit("alpha").values()) == (1, 1, 0)
    assert tuple(bravo.visit("bravo").values()) == (1, 1, 1)
    assert Path("alpha/acme/00000").read_bytes() == Path("bravo/acme/00000").read_bytes()
