#!/usr/bin/env python3
"""Checks that a program that goes through a file, in either direction, doesn't bury the report."""
import os
import time

import shop
from shop import READ, UNLOCK, WRITE

RECORDS = range(1, 100_001)


def keep_reading(records, started):
    descriptor = os.open("shop/orders.dat", os.O_RDWR)
    deadline = time.monotonic() + 300
    started.set()
    while time.monotonic() < deadline:
        for record in records:
            shop.lock(descriptor, READ, *shop.record_bytes(record))
        shop.lock(descriptor, UNLOCK, 0, 0)


def check_scan(records):
    shop.create(("orders.dat", 128, 64, 100_010))
    started = shop.processes.Event()
    reader = shop.processes.Process(target=keep_reading, args=[records, started])
    with shop.holder("orders.dat", [(WRITE, *shop.record_bytes(100_005))]) as forgotten:
        reader.start()
        try:
            assert started.wait(60)
            report = shop.survey(sweeps=5, pause="200ms")
        finally:
            reader.kill()
            reader.join()

    assert len(report.splitlines()) < 1000, len(report.splitlines())
    rows = shop.rows(report)
    assert ["100005", "writing", str(forgotten), "persistent", "1-5", "6400384-6400447"] in rows, report
    assert any(row[1:3] == ["reading", str(reader.pid)] for row in rows), report


check_scan(RECORDS)
check_scan(RECORDS[::-1])
