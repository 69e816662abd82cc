#!/usr/bin/env python3
"""Checks what a survey prints when it's stopped by a real signal."""
import contextlib
import itertools
import os
import signal
import subprocess
import time

import shop
import timeline
import watcher
from timeline import interrupt

STEADY = "Records that every sweep found locked: 3"
TOO_FEW = "lockmap: stopped when fewer than two sweeps had finished, so there's no report\n"

# Each survey has this terminal to itself, and leads the session and its foreground group.
keyboard, terminal = os.openpty()
AT_TERMINAL = ["sh", "-c", 'exec 3<"$0" && exec "$@"', os.ttyname(terminal)]


def type_ctrl_c(_):
    os.write(keyboard, b"\x03")


def terminate(survey):
    os.kill(survey, signal.SIGTERM)


def terminate_group(survey):
    """Like Ctrl-C, this also reaches the process that makes the queries."""
    os.killpg(survey, signal.SIGTERM)


def stop_in_pause(stop, after, pause):
    """Returns the result, and how many seconds it took from the last open of sweep `after`."""
    opened = []
    result = timeline.play(
        before_open={shop.count_files() * after: lambda: opened.append(time.monotonic())},
        signal_after=after, send=stop, run=shop.run, wrapper=AT_TERMINAL, sweeps=100, pause=pause,
    )
    return result, time.monotonic() - opened[0]


def check_report(result, finished, asked, pause):
    first, second, *_ = result.stdout.splitlines() or ["", ""]
    assert (result.returncode, result.stderr) == (1, ""), result
    assert first.startswith(f"{finished} sweeps, with pauses of {pause}, from "), result
    assert second == f"Stopped early, after {finished} of {asked} sweeps.", result
    check_section(result, finished)


def check_section(result, finished):
    row = f"3 writing {holder} persistent 1-{finished} 256-319"
    assert shop.section(result.stdout, "orders.dat") == [row, STEADY], result
    assert "NOT SURVEYED" not in result.stdout, result


def check_no_report(result):
    assert (result.returncode, result.stdout, result.stderr) == (2, "", TOO_FEW), result


def check_stop_after_three_sweeps():
    for stop in (type_ctrl_c, terminate):
        result, seconds = stop_in_pause(stop, after=3, pause="2s")
        check_report(result, 3, 100, "2s")
        assert seconds < 1.8, seconds


def check_stop_after_one_sweep():
    for stop in (type_ctrl_c, interrupt, terminate, terminate_group):
        result, seconds = stop_in_pause(stop, after=1, pause="1h")
        check_no_report(result)
        assert seconds < 5, seconds


def check_stop_while_waiting_for_the_table():
    """The table is a pipe, whose writer is slow."""
    os.mkfifo("slow.csv")
    command = [os.environ["PROGRAM"], "shop", "slow.csv"]
    survey = subprocess.Popen(command, stdout=subprocess.PIPE, stderr=subprocess.PIPE, text=True)
    with open("slow.csv", "w"):
        interrupt(survey.pid)
        stdout, stderr = survey.communicate(timeout=10)
    check_no_report(subprocess.CompletedProcess(command, survey.returncode, stdout, stderr))


def check_hangup_under_nohup():
    report = timeline.play(
        signal_after=2, send=lambda survey: os.killpg(survey, signal.SIGHUP), wrapper=["nohup"], pause="500ms"
    )
    assert report.startswith("4 sweeps, ") and "Stopped early" not in report, report
    assert shop.section(report, "orders.dat") == ["No locks seen."], report


def check_helper_killed():
    """The helper is the process that opens the data files, and that makes the queries."""

    def on_call(call):
        if call.is_query():
            os.kill(call.thread, signal.SIGKILL)

    result = watcher.watch(on_call, run=shop.run)
    assert (result.returncode, result.stdout) == (101, ""), result


def stop_at_call(visit, moment, number):
    """Signals the whole group at one of the calls that a survey of three sweeps makes.

    They're counted from this visit's open up to the next, leaving out most of those on other files.
    Returns the result, how many data files it opened, and how many it may have.
    """
    calls, others, opens, allowed = itertools.count(), itertools.count(), 0, None

    def on_call(call):
        nonlocal opens, allowed
        opens += call.opens()
        if opens == visit and (call.file or next(others) % 16 == 0) and next(calls) == moment:
            with contextlib.suppress(ProcessLookupError):
                os.killpg(os.getsid(call.thread), number)

            # A sweep opens two files. Once the second is done with, the next may be under way.
            is_in_visit = call.opens() or call.is_query()
            allowed = {opens + opens % 2} if is_in_visit or opens % 2 else {opens, opens + 2}

    result = watcher.watch(on_call, run=shop.run, wrapper=["setsid"], sweeps=3)
    return result, opens, allowed


def check_stop_at_any_moment(visit):
    """The report is always that of some whole sweeps. It loses none, and no further one starts."""
    for moment, number in enumerate(itertools.cycle([signal.SIGINT, signal.SIGTERM])):
        result, opens, allowed = stop_at_call(visit, moment, number)
        if allowed is None:
            assert moment > 0, result
            return

        assert opens in allowed, (visit, moment, opens, allowed, result.returncode)
        if opens == 2:
            check_no_report(result)
        elif opens == 4:
            check_report(result, 2, 3, "0s")
        else:
            assert (result.returncode, result.stderr) == (0, ""), (visit, moment, result)
            assert "Stopped" not in result.stdout, result
            check_section(result, 3)


shop.create_usual("orders.dat")
check_hangup_under_nohup()
check_helper_killed()

shop.create(("idle.dat", 0, 1, 0), ("orders.dat", 128, 64, 20))
with shop.holder("orders.dat", [(shop.WRITE, *shop.record_bytes(3))]) as holder:
    for visit in range(1, 7):
        check_stop_at_any_moment(visit)
    check_stop_after_three_sweeps()
    check_stop_after_one_sweep()
    check_stop_while_waiting_for_the_table()
