#!/usr/bin/env python3
"""Checks the size and the memory of a shift's survey, beside two busy programs.

It takes about a minute, so the gate doesn't run it. After `stet build`, run slow/long_survey.py.
"""
import os
import random
import resource
import sys
import tempfile
import time

PROJECT = os.path.dirname(os.path.dirname(os.path.abspath(__file__)))
sys.path.insert(0, f"{PROJECT}/test")
os.environ.setdefault("PROGRAM", f"{PROJECT}/tmp/main")

import shop

RECORDS = 100_000


def keep_locking(choose_bytes):
    descriptor = os.open("shop/orders.dat", os.O_RDWR)
    deadline = time.monotonic() + 300
    while time.monotonic() < deadline:
        chosen = choose_bytes()
        for mode in (shop.WRITE, shop.UNLOCK):
            shop.lock(descriptor, mode, *chosen)
            time.sleep(random.random() / 2000)


def check_shift():
    shop.create(("orders.dat", 128, 64, RECORDS))
    for choose_bytes in (lambda: (0, 128), lambda: shop.record_bytes(random.randint(1, RECORDS))):
        shop.processes.Process(target=keep_locking, args=[choose_bytes], daemon=True).start()

    report = shop.survey(sweeps=28_800, pause="1ms")
    memory = 1024 * resource.getrusage(resource.RUSAGE_CHILDREN).ru_maxrss
    print(f"The report has {len(report):,} bytes, and the survey took {memory:,} of memory.")
    assert len(report) < 3_000_000 and memory < 100_000_000

    rows = shop.rows(report)
    assert len(rows) > 1000 and any(row[0] == "header" and len(row[4]) > 1000 for row in rows)


with tempfile.TemporaryDirectory() as folder:
    os.chdir(folder)
    check_shift()
