#!/usr/bin/env python3
"""Checks what --who says of real processes that wait for real locks."""
import fcntl
import os

import screens
import shop
import timeline

ORDERS, PARTS = "orders.dat", "parts.dat"
RETRYING = "A program that keeps retrying isn't listed as waiting."
ITSELF_WAITING = " It was itself waiting, on a file that wasn't surveyed."


def check(report, waiting, processes):
    """`processes` has each row's screen and sweeps. Every one of them must have been looked up."""
    assert shop.section(report, "Waiting") == ["FILE RECORDS HOLDER WAITER SWEEPS", *waiting, RETRYING], report
    rows = [row.split() for row in shop.section(report, "Processes")[1:]]
    assert [(row[0], row[-1]) for row in rows] == [(str(each), sweeps) for each, sweeps in processes], report
    assert not any("?" in row for row in rows), report


def start_chain(a, b, d):
    a.hold(ORDERS, 3)
    d.hold(ORDERS, 12)
    b.hold(PARTS, 9)
    b.wait(ORDERS, 3)


def check_chain(report, last, a, b, c, d):
    waiting = [
        f"orders.dat 3 {a} {b} 1-{last}",
        f"parts.dat 9 {b} {c} 2-{last}",
        f"Look first at {a}: 2 waited on it in sweep {last}.",
    ]
    check(report, waiting, [(a, f"1-{last}"), (b, f"1-{last}"), (c, f"2-{last}"), (d, f"1-{last}")])


def check_chain_across_files(a, b, c, d):
    start_chain(a, b, d)
    report = timeline.play({1: lambda: c.wait(PARTS, 9)}, who=True)
    check_chain(report, 4, a, b, c, d)

    _, orders, parts, _, _, key = report.split("\n\n")
    assert shop.survey(sweeps=4).split("\n\n")[1:] == [orders, parts, key], report


def check_stop_after_three_sweeps(a, b, c, d):
    start_chain(a, b, d)
    changes = {1: lambda: c.wait(PARTS, 9)}
    report = timeline.play(changes, signal_after=3, sweeps=100, pause="2s", who=True, exit_code=1)
    check_chain(report, 3, a, b, c, d)


def check_deep_queue_and_unnamed_waiters(a, b, c, d):
    a.hold(ORDERS, 3)
    b.wait(ORDERS, 3)
    c.wait(ORDERS, 2, length=3 * 64)
    d.hold(ORDERS, 1)
    with screens.started(2) as unnamed:
        for screen, length in zip(unnamed, (64, 32)):
            screen.wait(ORDERS, 1, length, fcntl.F_OFD_SETLKW)
        report = shop.survey(sweeps=4, who=True)

    waiting = [
        f"orders.dat 1 {d} unknown 1-4",
        f"orders.dat 3 {a} {b} 1-4",
        f"orders.dat 3 {a} {c} 1-4",
        f"Look first at {a}: 2 waited on it in sweep 4.",
        f"Look first at {d}: 1 waited on it in sweep 4.",
    ]
    check(report, waiting, [(each, "1-4") for each in (a, b, c, d)])


def check_holder_that_ends(a, b, *_):
    a.hold(ORDERS, 3)
    b.wait(ORDERS, 3)
    report = timeline.play({2: lambda: (a.end(), b.until_granted())}, who=True)
    check(report, [f"orders.dat 3 {a} {b} 1-2"], [(a, "1-2"), (b, "1-4")])


def check_whole_file_lock(a, b, *_):
    a.do(screens.lock_whole_file, PARTS)
    b.wait_for_whole_file(PARTS)
    waiting = [f"parts.dat not mapped unknown {b} 1-4"]
    check(shop.survey(sweeps=4, who=True), waiting, [(b, "1-4")])

    # B isn't waiting for this record lock, though it has the same range and holder in the list.
    a.do(screens.lock, PARTS, shop.WRITE, 0, 0)
    check(shop.survey(sweeps=4, who=True), waiting, [(a, "1-4"), (b, "1-4")])


def check_chain_that_ends_at_a_whole_file_lock(a, b, c, _):
    start_victim(a, b, c, PARTS, is_whole_file=True)
    waiting = [f"orders.dat 3 {b} {c} 1-4", f"parts.dat not mapped unknown {b} 1-4"]
    check(shop.survey(sweeps=4, who=True), waiting, [(b, "1-4"), (c, "1-4")])


def check_writer_behind_a_hidden_reader(a, b, c, _):
    """The kernel keeps C's locks together, ahead of A's. So no query reveals A's."""
    shop.create_usual(ORDERS)
    c.hold(ORDERS, 20, shop.READ)
    a.hold(ORDERS, 3, shop.READ)
    b.wait(ORDERS, 3)
    c.hold(ORDERS, 3, shop.READ)
    report = shop.survey(sweeps=4, who=True)
    assert shop.rows(report) == [
        ["3", "reading", str(c), "persistent", "1-4", "256-319"],
        ["20", "reading", str(c), "persistent", "1-4", "1344-1407"],
    ], report
    check(report, [f"orders.dat not mapped unknown {b} 1-4"], [(b, "1-4"), (c, "1-4")])


def check_file_with_two_names(a, b, *_):
    shop.create_usual(ORDERS, "today.dat")
    os.remove("shop/today.dat")
    os.symlink(ORDERS, "shop/today.dat")
    a.hold(ORDERS, 3)
    b.wait(ORDERS, 3)
    report = shop.survey(sweeps=4, who=True)
    for name in (ORDERS, "today.dat"):
        assert shop.section(report, name)[0] == f"3 writing {a} persistent 1-4 256-319", report
    waiting = [
        f"orders.dat 3 {a} {b} 1-4",
        f"today.dat 3 {a} {b} 1-4",
        f"Look first at {a}: 1 waited on it in sweep 4.",
    ]
    check(report, waiting, [(a, "1-4"), (b, "1-4")])


def check_wait_on_another_file(a, b, *_):
    os.rename(f"shop/{PARTS}", "shop/other.dat")
    a.hold("other.dat", 3)
    b.wait("other.dat", 3)
    report = shop.survey(sweeps=4, who=True, exit_code=1)
    os.remove("shop/other.dat")
    nobody = "Nobody was listed as waiting on a file that was surveyed."
    assert shop.section(report, "Waiting") == [nobody, RETRYING] and "Processes" not in report, report


def check_replaced_file(a, b, c, _):
    a.hold(ORDERS, 3)
    b.wait(ORDERS, 3)
    report = timeline.play({2: lambda: (shop.replace(ORDERS), c.hold(ORDERS, 3))}, who=True)
    check(report, [f"orders.dat 3 {a} {b} 1-2"], [(a, "1-2"), (b, "1-2"), (c, "3-4")])


def check_victim(report, b, c, rest=ITSELF_WAITING):
    """C waits for B's record. Whoever B is waiting for is in neither table."""
    waiting = [f"orders.dat 3 {b} {c} 1-4", f"Look first at {b}: 1 waited on it in sweep 4.{rest}"]
    check(report, waiting, [(b, "1-4"), (c, "1-4")])


def start_victim(a, b, c, name, is_whole_file=False):
    shop.new_file(f"shop/{name}")
    b.hold(ORDERS, 3)
    c.wait(ORDERS, 3)
    if is_whole_file:
        a.do(screens.lock_whole_file, name)
        b.wait_for_whole_file(name)
    else:
        a.hold(name, 1)
        b.wait(name, 1)


def check_victim_of_an_unlisted_file(a, b, c, _):
    start_victim(a, b, c, "orders.idx")
    check_victim(shop.survey(sweeps=4, who=True), b, c)


def check_victim_of_a_whole_file_lock(a, b, c, _):
    start_victim(a, b, c, "orders.idx", is_whole_file=True)
    check_victim(shop.survey(sweeps=4, who=True), b, c)


def check_victim_of_another_folder(a, b, c, _):
    start_victim(a, b, c, "../orders.idx")
    check_victim(shop.survey(sweeps=4, who=True), b, c)


def check_victim_of_a_replaced_file(a, b, c, _):
    start_victim(a, b, c, PARTS)
    shop.replace(PARTS)
    check_victim(shop.survey(sweeps=4, who=True), b, c)


def check_victim_that_stops_waiting(a, b, c, _):
    start_victim(a, b, c, "orders.idx")
    report = timeline.play({2: lambda: (a.hold("orders.idx", 1, shop.UNLOCK), b.until_granted())}, who=True)
    check_victim(report, b, c, rest="")


def check_long_chain():
    """Each one holds a record, and waits for the next one's."""
    with screens.started(200) as chain:
        for record, screen in enumerate(chain, 1):
            screen.hold(ORDERS, record)
        for record, screen in enumerate(chain[:-1], 2):
            screen.wait(ORDERS, record)
        report = shop.survey(sweeps=4, who=True)

    waiting = [f"orders.dat {at + 1} {chain[at]} {chain[at - 1]} 1-4" for at in range(1, 200)]
    waiting.append(f"Look first at {chain[-1]}: 199 waited on it in sweep 4.")
    check(report, waiting, [(each, "1-4") for each in chain])


for case in (
    check_chain_across_files,
    check_stop_after_three_sweeps,
    check_deep_queue_and_unnamed_waiters,
    check_holder_that_ends,
    check_whole_file_lock,
    check_chain_that_ends_at_a_whole_file_lock,
    check_writer_behind_a_hidden_reader,
    check_file_with_two_names,
    check_wait_on_another_file,
    check_replaced_file,
    check_victim_of_an_unlisted_file,
    check_victim_of_a_whole_file_lock,
    check_victim_of_another_folder,
    check_victim_of_a_replaced_file,
    check_victim_that_stops_waiting,
):
    shop.create_usual(ORDERS, PARTS)
    with screens.started(4) as four:
        case(*four)
check_long_chain()
