#!/usr/bin/env python3
"""Checks that a survey leaves the other programs alone."""
import fcntl
import os
import signal

import shop
from shop import READ, UNLOCK, WRITE


def write_records(number, started, done):
    """Nobody else locks this writer's records, so a refusal could only come from a survey."""
    descriptor = os.open("shop/line.dat", os.O_RDWR)
    started.wait(60)
    while not done.is_set():
        for index in range(number, 60, 3):
            shop.lock(descriptor, WRITE, 16 + 8 * index, 8)
            os.pwrite(descriptor, b"finished", 16 + 8 * index)
            shop.lock(descriptor, UNLOCK, 16 + 8 * index, 8)


def check_busy_writers_are_never_refused():
    shop.create(("line.dat", 16, 8, 100))
    started, done = shop.processes.Barrier(4), shop.processes.Event()
    writers = [shop.processes.Process(target=write_records, args=(n, started, done)) for n in range(3)]
    with shop.holder("line.dat", [(WRITE, 16 + 8 * 79, 8)]) as forgotten:
        for writer in writers:
            writer.start()
        try:
            started.wait(60)
            rows = shop.rows(shop.survey(sweeps=500))
        finally:
            done.set()
            for writer in writers:
                writer.join()

    assert [writer.exitcode for writer in writers] == [0, 0, 0]
    assert ["80", "writing", str(forgotten), "persistent", "1-500", "648-655"] in rows, rows
    for record, mode, process, _, _, offsets in rows:
        index = int(record) - 1
        owner = forgotten if record == "80" else writers[index % 3].pid
        assert (mode, process, offsets) == ("writing", str(owner), f"{16 + 8 * index}-{23 + 8 * index}")


def check_lease_survives(mode, exit_code, expected):
    shop.create(("cached.dat", 0, 8, 1))
    breaks = []
    signal.signal(signal.SIGIO, lambda *_: breaks.append(True))
    with open("shop/cached.dat", "rb") as file:
        fcntl.fcntl(file, fcntl.F_SETLEASE, mode)
        report = shop.survey(exit_code=exit_code)
        assert fcntl.fcntl(file, fcntl.F_GETLEASE) == mode and not breaks
    assert expected in report, report


def lock_and_release(number, done):
    descriptor = os.open("shop/line.dat", os.O_RDWR)
    while not done.is_set():
        for index in range(5):
            shop.lock(descriptor, WRITE, 100 * number + 16 * index, 8)
        shop.lock(descriptor, UNLOCK, 0, 0)


def check_many_leases_survive_while_locks_change():
    """The list of leases is several pages long, and its lines shift as it's being read."""
    names = [f"cached{number}.dat" for number in range(300)]
    shop.create(("line.dat", 0, 8, 100), *[(name, 0, 8, 1) for name in names])
    signal.signal(signal.SIGIO, signal.SIG_IGN)
    done = shop.processes.Event()
    writers = [shop.processes.Process(target=lock_and_release, args=(n, done)) for n in range(2)]
    for writer in writers:
        writer.start()
    try:
        files = [open(f"shop/{name}", "rb") for name in names]
        for file in files:
            fcntl.fcntl(file, fcntl.F_SETLEASE, WRITE)
        shop.survey(sweeps=200, exit_code=1)
        assert [file.name for file in files if fcntl.fcntl(file, fcntl.F_GETLEASE) != WRITE] == []
    finally:
        done.set()
        for writer in writers:
            writer.join()


def check_pipe_is_skipped():
    shop.create(("pipe", 0, 8, 0))
    os.remove("shop/pipe")
    os.mkfifo("shop/pipe")
    assert "it isn't a regular file" in shop.survey(exit_code=1)


check_busy_writers_are_never_refused()
check_lease_survives(WRITE, 1, "would break another program's lease")
check_lease_survives(READ, 0, "No locks seen.")
check_many_leases_survive_while_locks_change()
check_pipe_is_skipped()
