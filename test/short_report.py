#!/usr/bin/env python3
"""Checks the whole of what --short prints, as real locks come and go."""
import os

import screens
import shop
import timeline

FILES = ORDERS, PARTS, STOCK = "orders.dat", "parts.dat", "stock.dat"
CAUTION = "A lock that was seen again may have been released in between."
HEADINGS = "RECORDS MODE PROCESS STATUS SWEEPS BYTES NOTES"
STEADY = "Records that every sweep found locked:"
REPLACED = "Replaced before sweep 3: locks on the file that it replaced can't be seen."
PERSISTENT = "persistent: seen in every sweep"
NEW = "new: appeared during the survey, and no later sweep found it gone"
PASSING = "passing: seen, and then a later sweep found it gone"


def short_report(after_sweep, **options):
    return timeline.play(after_sweep, short=True, **options)


def paragraphs(report):
    """Returns the lines between each blank line and the next, with single spaces."""
    return [[" ".join(line.split()) for line in part.splitlines()] for part in report.split("\n\n")]


def check(report, *expected, opening=(CAUTION,)):
    first, *rest = paragraphs(report)
    assert first[1:] == list(opening) and rest == list(expected), report


def row(record, screen, status, sweeps):
    start, length = shop.record_bytes(record)
    return f"{record} writing {screen} {status} {sweeps} {start}-{start + length - 1}"


def clear(files, locks):
    return [f"Clear: {files} of 3 files. Passing locks not shown: {locks}."]


def release(screen, name, record):
    screen.hold(name, record, shop.UNLOCK)


def check_forgotten_lock_among_passing_ones(a, b, _):
    a.hold(ORDERS, 3)
    b.hold(ORDERS, 12)
    report = short_report({1: lambda: b.hold(PARTS, 9), 2: b.end})
    orders = [ORDERS, HEADINGS, row(3, a, "persistent", "1-4"), f"{STEADY} 3"]
    check(report, orders, clear(2, 2), [PERSISTENT])


def check_nothing_locked(*_):
    open("shop/notes.txt", "w").close()
    report = short_report({})
    os.remove("shop/notes.txt")
    check(report, clear(3, 0), ["Not in the table of layouts, so not surveyed: notes.txt"])


def check_passing_lock_that_is_back(a, b, c):
    def hold_both():
        a.hold(ORDERS, 3)
        c.hold(ORDERS, 7)

    hold_both()
    report = short_report({
        1: lambda: (release(a, ORDERS, 3), release(c, ORDERS, 7)),
        2: hold_both,
        3: lambda: (c.end(), b.hold(ORDERS, 5)),
    })
    orders = [ORDERS, HEADINGS, row(5, b, "new", "4"), row(3, a, "passing", "1,3-4")]
    check(report, orders, clear(2, 1), [NEW, PASSING])


def check_record_that_changes_hands(a, b, _):
    a.hold(ORDERS, 3)
    report = short_report({2: lambda: (a.end(), b.hold(ORDERS, 3))})
    check(report, [ORDERS, HEADINGS, row(3, b, "new", "3-4"), f"{STEADY} 3"], clear(2, 1), [NEW])


def check_whole_file_lock_and_replaced_file(a, b, _):
    b.do(screens.lock_whole_file, PARTS)
    a.hold(PARTS, 9)
    report = short_report({1: a.end, 2: lambda: shop.replace(STOCK)})
    parts = [PARTS, "Whole-file lock listed in sweeps 1-4: it isn't mapped to records."]
    check(report, parts, [STOCK, REPLACED, "No locks seen."], clear(1, 1))


def check_lock_left_on_a_replaced_file(a, *_):
    report = short_report({2: lambda: (a.hold(ORDERS, 3), shop.replace(ORDERS))})
    check(report, [ORDERS, REPLACED, "No locks seen."], clear(2, 0))


def check_replaced_file_with_a_passing_lock(a, *_):
    a.hold(ORDERS, 7)
    report = short_report({1: lambda: release(a, ORDERS, 7), 2: lambda: (a.hold(ORDERS, 3), shop.replace(ORDERS))})
    check(report, [ORDERS, REPLACED], clear(2, 1))


def check_wait_for_a_lock_with_no_row(a, b, _):
    a.hold(ORDERS, 3)
    b.wait(ORDERS, 3)
    report = short_report({2: lambda: (b.end(), a.end())}, who=True)
    waiting = [
        "Waiting",
        "FILE RECORDS HOLDER WAITER SWEEPS",
        f"orders.dat 3 {a} {b} 1-2",
        "A program that keeps retrying isn't listed as waiting.",
    ]
    report, processes = report.split("\n\nProcesses\n")
    check(report, clear(3, 1), waiting)
    rows = [line.split() for line in processes.splitlines()[1:]]
    assert [(cells[0], cells[-1]) for cells in rows] == [(str(a), "1-2"), (str(b), "1-2")], processes


def check_stop_after_two_sweeps(a, b, _):
    a.hold(ORDERS, 3)
    b.hold(ORDERS, 12)
    report = short_report({1: lambda: b.hold(PARTS, 9)}, signal_after=2, sweeps=100, pause="2s", exit_code=1)
    check(
        report,
        [ORDERS, HEADINGS, row(3, a, "persistent", "1-2"), row(12, b, "persistent", "1-2"), f"{STEADY} 3, 12"],
        [PARTS, HEADINGS, row(9, b, "new", "2")],
        clear(1, 0),
        [PERSISTENT, NEW],
        opening=["Stopped early, after 2 of 100 sweeps.", CAUTION],
    )


def check_missing_file(*_):
    os.remove(f"shop/{STOCK}")
    report = short_report({}, exit_code=1)
    check(report, [STOCK, "NOT SURVEYED in sweeps 1-4: there's no such file"], clear(2, 0))


def check_subfolder_and_late_file_are_not_named():
    shop.create_usual(ORDERS)
    os.mkdir("shop/line2")
    shop.new_file(f"shop/line2/{ORDERS}")
    report = short_report({1: lambda: shop.new_file("shop/late.dat")})
    os.remove("shop/late.dat")
    check(report, ["Clear: 1 of 1 files. Passing locks not shown: 0."])


check_subfolder_and_late_file_are_not_named()
for case in (
    check_forgotten_lock_among_passing_ones,
    check_nothing_locked,
    check_passing_lock_that_is_back,
    check_record_that_changes_hands,
    check_whole_file_lock_and_replaced_file,
    check_lock_left_on_a_replaced_file,
    check_replaced_file_with_a_passing_lock,
    check_wait_for_a_lock_with_no_row,
    check_stop_after_two_sweeps,
    check_missing_file,
):
    shop.create_usual(*FILES)
    with screens.started(3) as three:
        case(*three)
