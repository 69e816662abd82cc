#!/usr/bin/env python3
"""Checks the report on real locks that change at exact points in a survey."""
import contextlib
import fcntl
import os
import signal

import screens
import shop
import timeline
import watcher
from shop import READ, UNLOCK, WRITE
from timeline import play_each_open

CAUTION = "A lock that was seen again may have been released in between.\n"
STEADY = "Records that every sweep found locked: "


@contextlib.contextmanager
def orders():
    """Yields a function that makes this process lock or release records of a new file."""
    shop.create(("orders.dat", 100, 10, 20))
    with open("shop/orders.dat", "r+b") as file:
        yield lambda mode, record, count=1: shop.lock(file, mode, 90 + 10 * record, 10 * count)


def statuses(report):
    return [f"{row[0]} {row[1]} {row[3]} {row[4]}" for row in shop.rows(report)]


def check_every_timeline():
    """# is a sweep during which the lock is held."""
    expected = {
        "###": "persistent 1-3",
        "##.": "passing 1-2",
        "#.#": "passing 1,3",
        "#..": "passing 1",
        ".#.": "passing 2",
        ".##": "new 2-3",
        "..#": "new 3",
    }
    for marks, status in expected.items():
        with orders() as lock:
            change = {"#": lambda: lock(WRITE, 3), ".": lambda: lock(UNLOCK, 3)}
            report = play_each_open(*[change[mark] for mark in marks])
        assert statuses(report) == [f"3 writing {status}"], report
        assert (STEADY in report) == (marks == "###"), report


def check_retaken_lock_is_not_called_continuous():
    with orders() as lock:
        report = play_each_open(lambda: lock(WRITE, 3), lambda: (lock(UNLOCK, 3), lock(WRITE, 3)))
    assert statuses(report) == ["3 writing persistent 1-2"], report
    assert CAUTION in report and report.endswith("\npersistent: seen in every sweep\n"), report


def check_lock_that_changes_mode():
    with orders() as lock:
        report = play_each_open(lambda: lock(READ, 3), lambda: lock(WRITE, 3))
    assert statuses(report) == ["3 writing new 2", "3 reading passing 1"], report
    assert f"{STEADY}3\n" in report, report


def check_lock_that_merges_with_its_neighbor():
    with orders() as lock:
        report = play_each_open(lambda: lock(WRITE, 3), lambda: lock(WRITE, 4))
    assert statuses(report) == ["3 writing unclear 1", "3-4 writing new 2"], report
    assert f"{STEADY}3\n" in report, report


def check_shorter_lock_comes_first_though_seen_later():
    shop.create_usual("orders.dat")
    with screens.started(2) as (a, b):
        a.do(screens.lock, "orders.dat", WRITE, *shop.record_bytes(3, count=2))
        report = timeline.play({1: lambda: (a.end(), b.hold("orders.dat", 3)), 2: b.end}, sweeps=3)
    assert shop.section(report, "orders.dat") == [
        f"3 writing {b} passing 2 256-319",
        f"3-4 writing {a} passing 1 256-383 straddles records",
    ], report


def check_steady_record_while_its_lock_shrinks():
    """Record 9 stays locked, whichever query its neighbors are released before."""
    for moment in range(6):
        queries = []

        def on_call(call):
            if call.is_query():
                if len(queries) == moment:
                    lock(UNLOCK, 1, 8)
                    lock(UNLOCK, 10, 11)
                queries.append(call)

        with orders() as lock:
            lock(READ, 2)
            lock(WRITE, 7, 5)
            report = watcher.watch(on_call)
        assert len(queries) > moment and f"{STEADY}9\n" in report, report


def check_steady_record_while_its_lock_moves():
    """Record 2 is never free, since one of its ends is locked before the other is released."""
    for moment in range(6):
        queries = []

        def on_call(call):
            if call.is_query():
                if len(queries) == moment:
                    shop.lock(file, WRITE, 19, 1)
                    shop.lock(file, UNLOCK, 10, 1)
                queries.append(call)

        shop.create(("orders.dat", 0, 10, 4))
        with (
            shop.holder("orders.dat", [(WRITE, 30, 10)]),
            shop.holder("orders.dat", [(WRITE, 0, 10)]),
            open("shop/orders.dat", "r+b") as file,
        ):
            shop.lock(file, WRITE, 10, 1)
            report = watcher.watch(on_call)
        assert len(queries) > moment and f"{STEADY}1-2, 4\n" in report, report


def check_lease_granted_at_the_last_moment():
    """It's too late to spare this lease, but the survey mustn't wait for it or give the all-clear."""
    shop.create(("orders.dat", 100, 10, 20))
    signal.signal(signal.SIGIO, signal.SIG_IGN)
    with open("shop/orders.dat", "rb") as file:
        report = play_each_open(lambda: None, lambda: fcntl.fcntl(file, fcntl.F_SETLEASE, WRITE), exit_code=1)
    assert report.endswith(
        "  NOT SURVEYED in sweep 2: Resource temporarily unavailable\n  The other sweeps saw no locks.\n"
    ), report


check_every_timeline()
check_retaken_lock_is_not_called_continuous()
check_lock_that_changes_mode()
check_lock_that_merges_with_its_neighbor()
check_shorter_lock_comes_first_though_seen_later()
check_steady_record_while_its_lock_shrinks()
check_steady_record_while_its_lock_moves()
check_lease_granted_at_the_last_moment()
