#!/usr/bin/env python3
"""Checks every system call that a survey makes on a data file, including the C code's."""
import errno
import fcntl
import os
import signal

import shop
import watcher
from shop import READ, WRITE

LOCKING = {fcntl.F_SETLK, fcntl.F_SETLKW, fcntl.F_OFD_SETLK, fcntl.F_OFD_SETLKW, fcntl.F_SETLEASE}
STATS = {"fstat", "newfstatat", "statx"}
LOCKS = [(WRITE, 10, 10), (READ, 50, 10)]


def harmless_survey(interfere=lambda number, call: None, **options):
    """Returns the report, and the calls from each open of a data file up to its close.

    `interfere` gets each of those, numbered from 0, and may return an error for it.
    """
    calls, is_open = [], False

    def on_call(call):
        nonlocal is_open
        assert call.name != "flock", call
        assert not (call.name == "fcntl" and call.arguments[1] in LOCKING), call
        if call.opens():
            assert not call.open_flags & (os.O_ACCMODE | os.O_CREAT | os.O_TRUNC), call
            assert call.open_flags & os.O_NONBLOCK, call
            assert not is_open, "a file that's left open can't be leased"
        elif call.file and call.open_flags is None:
            assert call.is_query() or call.name in STATS or call.name == "close", call

        if call.file and call.name == "close":
            is_open = False
        elif call.opens() or call.file and is_open:
            error = interfere(len(calls), call)
            calls.append(call)
            is_open = is_open or not error
            return error

    return watcher.watch(on_call, **options), calls


def check_each_call_failing():
    shop.create(("orders.dat", 0, 10, 9))
    with shop.holder("orders.dat", LOCKS):
        report, calls = harmless_survey()
        assert [row[3] for row in shop.rows(report)] == ["persistent"] * 2, report
        assert sum(call.opens() for call in calls) == 2, calls
        assert any(call.is_query() for call in calls) and calls[-1].name in STATS, calls

        # These are the errors that might tempt the code to try a real lock instead.
        for error in (errno.ENOLCK, errno.EINVAL, errno.EAGAIN, errno.EACCES):
            for failing in range(len(calls)):
                report, _ = harmless_survey(lambda number, _: error if number == failing else None, exit_code=1)
                skipped, swept = (1, 2) if failing < len(calls) / 2 else (2, 1)
                assert f"NOT SURVEYED in sweep {skipped}: {os.strerror(error)}\n" in report, report
                assert [row[3:5] for row in shop.rows(report)] == [["unclear", str(swept)]] * 2, report


def check_file_system_without_queries():
    shop.create(("orders.dat", 0, 10, 9))
    report, _ = harmless_survey(lambda _, call: errno.EOPNOTSUPP if call.is_query() else None, exit_code=1)
    assert report.endswith("orders.dat\n  NOT SURVEYED in sweeps 1-2: Operation not supported\n"), report


def check_unsafe_files_are_never_opened():
    names = ["leased", "pipe", "gone", "outside", "alias"]
    shop.create(*[(name, 0, 10, 1) for name in names])
    for name in names[1:]:
        os.remove(f"shop/{name}")
    os.mkfifo("shop/pipe")
    open("elsewhere", "w").close()
    os.symlink("../elsewhere", "shop/outside")
    os.symlink("leased", "shop/alias")
    signal.signal(signal.SIGIO, signal.SIG_IGN)
    with open("shop/leased", "rb") as file:
        fcntl.fcntl(file, fcntl.F_SETLEASE, WRITE)
        report, calls = harmless_survey(exit_code=1)
        assert fcntl.fcntl(file, fcntl.F_GETLEASE) == WRITE

    assert calls == [] and "No locks seen" not in report, (calls, report)
    for name in names:
        assert f"\n{name}\n  NOT SURVEYED in sweeps 1-2: " in report, report


check_each_call_failing()
check_file_system_without_queries()
check_unsafe_files_are_never_opened()
