#!/usr/bin/env python3
"""Checks every system call that a survey makes on a data file, including the C code's."""
import glob
import os
import re
import shutil
import sys

import shop

if not shutil.which("strace"):
    with open(os.environ["SKIP_FILE"], "w") as reason:
        reason.write("strace isn't installed")
    sys.exit()

shop.create(("orders.dat", 0, 10, 9))
with shop.holder("orders.dat", [(shop.WRITE, 10, 10), (shop.READ, 50, 10)]):
    report = shop.survey(wrapper=["strace", "-ff", "-y", "-o", "trace"])
assert len(shop.rows(report)) == 2, report

calls = [line for path in glob.glob("trace.*") for line in open(path)]
assert not [call for call in calls if re.search(r"^flock\(|SETLK|SETLEASE", call)]

harmless = r"openat2?\(.*O_RDONLY|(new)?fstat(at)?\(|statx\(|close\(|fcntl\(.*, F_GETLK,"
on_file = [call for call in calls if "/orders.dat>" in call]
assert any("F_GETLK" in call for call in on_file)
for call in on_file:
    assert re.match(harmless, call), call
