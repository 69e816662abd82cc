#!/usr/bin/env python3
"""Checks the report on files that are under real `flock` locks."""
import errno
import fcntl
import os

import shop
import watcher
from timeline import play_each_open

ORDERS = "shop/orders.dat"


def listed(sweeps):
    return f"Whole-file lock listed in {sweeps}: it isn't mapped to records."


def check_exclusive_lock_throughout():
    with open(ORDERS) as file:
        fcntl.flock(file, fcntl.LOCK_EX)
        report = shop.survey(sweeps=4)
    assert shop.section(report, "orders.dat") == [listed("sweeps 1-4"), "No record locks seen."], report
    assert shop.section(report, "idle.dat") == ["No locks seen."], report


def check_shared_lock_in_one_sweep():
    """A sweep reads the kernel's list before it opens the file, so a change shows in the next one."""
    with shop.holder("orders.dat", [(shop.WRITE, *shop.record_bytes(3))]) as a, open(ORDERS) as file:
        changes = [fcntl.LOCK_SH, fcntl.LOCK_UN, fcntl.LOCK_UN, fcntl.LOCK_UN]
        report = play_each_open(*[lambda mode=mode: fcntl.flock(file, mode) for mode in changes])
    assert shop.section(report, "orders.dat") == [
        listed("sweep 2"),
        f"3 writing {a} persistent 1-4 256-319",
        "Records that every sweep found locked: 3",
    ], report


def check_only_the_surveyed_file_counts():
    """The lock stays on the old file. Sweep 2 is refused, and sweep 3 opens a new one."""
    opens = []

    def on_call(call):
        if call.opens():
            opens.append(call)
            if len(opens) == 2:
                return errno.EACCES
            if len(opens) == 3:
                os.rename("shop/idle.dat", ORDERS)

    with open(ORDERS) as file:
        fcntl.flock(file, fcntl.LOCK_EX)
        report = watcher.watch(on_call, sweeps=4, exit_code=1)
    assert shop.section(report, "orders.dat") == [
        "NOT SURVEYED in sweep 2: Permission denied",
        "Replaced before sweep 3: locks on the file that it replaced can't be seen.",
        listed("sweep 1"),
        "The other sweeps saw no record locks.",
    ], report


shop.create(("orders.dat", 128, 64, 20), ("idle.dat", 0, 1, 0))
check_exclusive_lock_throughout()
shop.create_usual("orders.dat")
check_shared_lock_in_one_sweep()
check_only_the_surveyed_file_counts()
