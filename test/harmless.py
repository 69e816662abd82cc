#!/usr/bin/env python3
"""Checks that a survey leaves the other programs alone."""
import contextlib
import fcntl
import itertools
import os
import signal
import threading

import shop
from shop import READ, UNLOCK, WRITE


def write_records(number, started, done):
    """Nobody else locks this writer's records, so a refusal could only come from a survey."""
    descriptor = os.open("shop/line.dat", os.O_RDWR)
    started.wait(60)
    while not done.is_set():
        for index in range(number, 60, 3):
            shop.lock(descriptor, WRITE, 16 + 8 * index, 8)
            os.pwrite(descriptor, b"finished", 16 + 8 * index)
            shop.lock(descriptor, UNLOCK, 16 + 8 * index, 8)


def check_busy_writers_are_never_refused():
    shop.create(("line.dat", 16, 8, 100))
    started, done = shop.processes.Barrier(4), shop.processes.Event()
    writers = [shop.processes.Process(target=write_records, args=(n, started, done)) for n in range(3)]
    with shop.holder("line.dat", [(WRITE, 16 + 8 * 79, 8)]) as forgotten:
        for writer in writers:
            writer.start()
        try:
            started.wait(60)
            rows = shop.rows(shop.survey(sweeps=500))
        finally:
            done.set()
            for writer in writers:
                writer.join()

    assert [writer.exitcode for writer in writers] == [0, 0, 0]
    assert ["80", "writing", str(forgotten), "persistent", "1-500", "648-655"] in rows, rows
    for record, mode, process, _, _, offsets in rows:
        index = int(record) - 1
        owner = forgotten if record == "80" else writers[index % 3].pid
        assert (mode, process, offsets) == ("writing", str(owner), f"{16 + 8 * index}-{23 + 8 * index}")


def check_lease_survives(mode, exit_code, expected):
    shop.create(("cached.dat", 0, 8, 1))
    breaks = []
    signal.signal(signal.SIGIO, lambda *_: breaks.append(True))
    with open("shop/cached.dat", "rb") as file:
        fcntl.fcntl(file, fcntl.F_SETLEASE, mode)
        report = shop.survey(exit_code=exit_code)
        assert fcntl.fcntl(file, fcntl.F_GETLEASE) == mode and not breaks
    assert expected in report, report


def lock_and_release(number, batch, done):
    descriptor = os.open("shop/line.dat", os.O_RDWR)
    while not done.is_set():
        for index in range(batch):
            shop.lock(descriptor, WRITE, 16 * (batch * number + index), 8)
        shop.lock(descriptor, UNLOCK, 0, 0)


@contextlib.contextmanager
def busy_writers(batch):
    """Two programs keep locking `batch` records each, and releasing them all at once."""
    done = shop.processes.Event()
    writers = [shop.processes.Process(target=lock_and_release, args=(n, batch, done)) for n in range(2)]
    for writer in writers:
        writer.start()
    try:
        yield
    finally:
        done.set()
        for writer in writers:
            writer.join()


@contextlib.contextmanager
def on_last_processor():
    """The kernel lists locks by the processor that took them, and then the newest first."""
    processors = os.sched_getaffinity(0)
    os.sched_setaffinity(0, {max(processors)})
    yield
    os.sched_setaffinity(0, processors)


@contextlib.contextmanager
def queue_of(count):
    """Keeps `count` readers waiting for a forgotten lock."""
    with open("shop/stuck.dat", "rb") as file, contextlib.ExitStack() as stack:
        request = (file, READ, 0, 8, fcntl.F_SETLKW)
        readers = [threading.Thread(target=shop.lock, args=request) for _ in range(count)]
        with on_last_processor():
            stack.enter_context(shop.holder("stuck.dat", [(WRITE, 0, 8)]))
        for reader in readers:
            reader.start()
        yield
        stack.close()
        for reader in readers:
            reader.join()


def count_broken_leases(leases, waiters, batch):
    names = [f"cached{number}.dat" for number in range(leases)]
    shop.create(("line.dat", 0, 8, 100), *[(name, 0, 8, 1) for name in ["stuck.dat", *names]])
    with busy_writers(batch), contextlib.ExitStack() as stack:
        files = [stack.enter_context(open(f"shop/{name}", "rb")) for name in names]
        with on_last_processor():
            for file in files:
                fcntl.fcntl(file, fcntl.F_SETLEASE, WRITE)
        with queue_of(waiters):
            shop.survey(sweeps=200, exit_code=1)
        return sum(fcntl.fcntl(file, fcntl.F_GETLEASE) != WRITE for file in files)


def check_leases_survive_while_locks_change():
    """The kernel's list takes several pages, and its lines shift as it's being read."""
    signal.signal(signal.SIGIO, signal.SIG_IGN)
    cases = itertools.product((5, 300), (0, 100), (5, 60))
    broken = {case: count_broken_leases(*case) for case in cases}
    assert not any(broken.values()), f"broken leases, by (leases, waiters, batch): {broken}"


def check_pipe_is_skipped():
    shop.create(("pipe", 0, 8, 0))
    os.remove("shop/pipe")
    os.mkfifo("shop/pipe")
    assert "it isn't a regular file" in shop.survey(exit_code=1)


check_busy_writers_are_never_refused()
check_lease_survives(WRITE, 1, "would break another program's lease")
check_lease_survives(READ, 0, "No locks seen.")
check_leases_survive_while_locks_change()
check_pipe_is_skipped()
