#!/usr/bin/env python3
"""Checks how --who describes real processes."""
import fcntl
import os
import pwd
import re
import sys
import termios

import screens
import shop
import timeline

ORDERS, PASSWORD = "orders.dat", "--password=swordfish"
USER = pwd.getpwuid(os.getuid()).pw_name

# The screens are copies of this process, so they get its command line.
if PASSWORD not in sys.argv:
    os.execv(sys.executable, [sys.executable, __file__, PASSWORD])


def described(report):
    lines = report.split("\n\nProcesses\n")[1].split("\n\n")[0].split("\n")
    return [re.split("  +", line.strip()) for line in lines[1:]]


def take_terminal(path):
    fcntl.ioctl(os.open(path, os.O_RDWR), termios.TIOCSCTTY, 0)


def check_names_and_terminals(a, b):
    _, terminal = os.openpty()
    a.do(take_terminal, os.ttyname(terminal))
    a.do(screens.rename, b"ordentry")
    a.hold(ORDERS, 3)
    b.do(screens.rename, b"x\nUid:\t7\x1b\xff")
    b.hold(ORDERS, 5)
    with open(f"/proc/{a}/cmdline") as arguments:
        assert PASSWORD in arguments.read()

    report = timeline.play({2: lambda: a.do(screens.rename, b"a) b (c")}, who=True)
    name = os.ttyname(terminal).removeprefix("/dev/")
    assert name.startswith("pts/") and "swordfish" not in report, report
    assert described(report) == [
        [str(a), "ordentry", USER, name, "1-2"],
        [str(a), "a) b (c", USER, name, "3-4"],
        [str(b), "x\ufffdUid:\ufffd7\ufffd\ufffd", USER, "none", "1-4"],
    ], report


def check_processes_that_end(a, b):
    """A ends during sweep 2, after its lock was found. B ends between two sweeps."""
    for record, screen in enumerate((a, b), 1):
        screen.do(screens.rename, b"picking")
        screen.hold(ORDERS, record)

    report = timeline.play(before_open={4: a.end}, after_sweep={3: b.end}, who=True)
    assert described(report) == [
        [str(a), "picking", USER, "none", "1"],
        [str(a), "?", "?", "?", "2"],
        [str(b), "picking", USER, "none", "1-3"],
    ], report


shop.create_usual(ORDERS, "parts.dat")
for case in (check_names_and_terminals, check_processes_that_end):
    with screens.started(2) as two:
        case(*two)
