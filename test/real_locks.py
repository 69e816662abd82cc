#!/usr/bin/env python3
"""Checks the built program's report on locks that other processes really hold."""
import fcntl
import os
import subprocess

import shop
from shop import READ, WRITE

LARGEST = 2**63 - 1


def check_each_kind_of_lock():
    shop.create(("orders.dat", 100, 10, 20), ("idle.dat", 0, 1, 0))
    with (
        shop.holder("orders.dat", [(WRITE, 200, 10), (WRITE, 300, 0)]) as clerk,
        shop.holder("orders.dat", [(READ, 0, 100), (READ, 125, 10)]) as viewer,
        shop.holder("orders.dat", [(READ, 110, 40)], fcntl.F_OFD_SETLK),
    ):
        report = shop.survey()

    misaligned = "straddles records, starts mid-record, ends mid-record"
    assert ["|".join(row) for row in shop.rows(report)] == [
        f"header|reading|{viewer}|persistent|1-2|0-99",
        "2-5|reading|unknown|persistent|1-2|110-149|straddles records",
        f"3-4|reading|{viewer}|persistent|1-2|125-134|{misaligned}",
        f"11|writing|{clerk}|persistent|1-2|200-209",
        f"21 onward|writing|{clerk}|persistent|1-2|300 onward|straddles records, past the end",
    ], report
    assert "idle.dat\n  No locks seen.\n" in report, report
    assert shop.rows(shop.survey()) == []


def check_largest_offsets():
    shop.create(("far.dat", 0, 1, 0))
    with shop.holder("far.dat", [(READ, 0, LARGEST), (WRITE, LARGEST, 1)]):
        report = shop.survey()

    assert [(row[0], row[5]) for row in shop.rows(report)] == [
        (f"1-{LARGEST}", f"0-{LARGEST - 1}"),
        (f"{LARGEST + 1} onward", f"{LARGEST} onward"),
    ], report


def check_lock_inside_last_possible_record():
    shop.create(("far.dat", 128, 64, 0))
    with shop.holder("far.dat", [(WRITE, LARGEST - 3, 3)]):
        report = shop.survey()

    assert [row[0] for row in shop.rows(report)] == ["144115188075855870"], report
    assert "onward" not in report, report


def check_thousands_of_locks():
    shop.create(("busy.dat", 64, 32, 4000))

    # The kernel lists the later records first, since they're locked first.
    with (
        shop.holder("busy.dat", [(WRITE, 64 + 32 * index, 32) for index in range(2000, 4000, 2)]),
        shop.holder("busy.dat", [(READ, 64 + 32 * index, 32) for index in range(0, 2000, 2)]),
    ):
        report = shop.survey()

    assert [int(row[0]) for row in shop.rows(report)] == list(range(1, 4000, 2))


def check_names_that_need_escapes():
    """Stet escapes the bytes of a name that aren't UTF-8, and its own escape characters."""
    name = "caf\u00e9\U0010ffe9.dat"
    shop.create((name, 0, 10, 5))
    with shop.holder(name, [(WRITE, 20, 10)]):
        for folder in (b"caf\xe9", bytes(range(0x80, 0x100)), "\U0010fee9".encode()):
            os.rename(b"shop", folder)
            assert [row[0] for row in shop.rows(shop.survey(folder=folder))] == ["3"], folder
            os.rename(folder, b"shop")


def check_lost_output():
    shop.create(("idle.dat", 0, 1, 0))
    with open("/dev/full", "w") as full:
        command = [os.environ["PROGRAM"], "--pause", "0s", "shop", "layouts.csv"]
        result = subprocess.run(command, stdout=full, stderr=subprocess.PIPE, timeout=60)
    assert result.returncode == 3, result


check_each_kind_of_lock()
check_largest_offsets()
check_lock_inside_last_possible_record()
check_thousands_of_locks()
check_names_that_need_escapes()
check_lost_output()
