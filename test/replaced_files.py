#!/usr/bin/env python3
"""Checks the report when another file takes a data file's name.

Each replacement comes at the last moment, after the sweep has checked the name and before it opens it.
"""
import contextlib
import os
import time

import shop
import timeline
from shop import READ, UNLOCK, WRITE
from timeline import play_each_open

ORDERS = "shop/orders.dat"
RECORD_3, RECORD_5 = shop.record_bytes(3), shop.record_bytes(5)
STEADY = "Records that every sweep found locked: 3"
A = os.getpid()


def replaced(sweeps):
    return f"Replaced before {sweeps}: locks on the file that it replaced can't be seen."


def nothing():
    pass


@contextlib.contextmanager
def holding_record_3():
    with open(ORDERS, "r+b") as file:
        shop.lock(file, WRITE, *RECORD_3)
        yield file


def check_lock_left_on_the_old_file():
    shop.new_file("shop/new")
    with holding_record_3(), shop.holder("new", [(WRITE, *RECORD_5)]) as b:
        report = play_each_open(nothing, nothing, lambda: os.rename("shop/new", ORDERS), nothing)
    assert shop.section(report, "orders.dat") == [
        replaced("sweep 3"),
        f"3 writing {A} unclear 1-2 256-319",
        f"5 writing {b} unclear 3-4 384-447",
    ], report
    assert "different file" in report.split("\nunclear: ")[1], report


def check_lock_released_before_the_replacement():
    with holding_record_3() as file:
        report = play_each_open(
            nothing, lambda: shop.lock(file, UNLOCK, *RECORD_3), lambda: shop.replace("orders.dat"), nothing
        )
    assert shop.section(report, "orders.dat") == [
        replaced("sweep 3"),
        f"3 writing {A} passing 1 256-319",
    ], report


def check_file_moved_aside_and_back():
    def move_aside():
        os.rename(ORDERS, "aside")
        shop.new_file(ORDERS)

    with holding_record_3():
        report = play_each_open(nothing, move_aside, lambda: os.rename("aside", ORDERS), nothing)
    assert shop.section(report, "orders.dat") == [
        replaced("sweeps 2-3"),
        f"3 writing {A} unclear 1,3-4 256-319",
    ], report


def check_same_record_locked_in_both_files():
    def replace_and_lock():
        shop.replace("orders.dat")
        files.enter_context(holding_record_3())

    with holding_record_3(), contextlib.ExitStack() as files:
        report = play_each_open(nothing, nothing, replace_and_lock, nothing)
    assert shop.section(report, "orders.dat") == [
        replaced("sweep 3"),
        f"3 writing {A} unclear 1-2 256-319",
        f"3 writing {A} unclear 3-4 256-319",
        STEADY,
    ], report


def check_file_rewritten_in_place():
    def rewrite():
        file.truncate(0)
        os.pwrite(file.fileno(), b"x" * 1408, 0)
        os.utime(ORDERS, (0, 0))
        os.chmod(ORDERS, 0o664)

    with holding_record_3() as file:
        report = play_each_open(nothing, nothing, rewrite, nothing)
    assert shop.section(report, "orders.dat") == [f"3 writing {A} persistent 1-4 256-319", STEADY], report


def check_file_cut_short_in_place():
    with shop.holder("orders.dat", [(READ, 0, 160)]) as a:
        report = timeline.play({2: lambda: os.truncate(ORDERS, 0)})
    assert shop.section(report, "orders.dat") == [
        f"header, 1 reading {a} persistent 1-4 0-159 ends mid-record, past the end",
        "Records that every sweep found locked: 1",
    ], report


def check_new_file_with_the_same_inode_number():
    """ext4 gives a removed file's number to the next one. Only its time of birth differs."""

    def remove_and_create():
        file.close()
        os.remove(ORDERS)
        time.sleep(0.02)
        shop.new_file(ORDERS)

    with holding_record_3() as file:
        report = play_each_open(nothing, remove_and_create)
    assert shop.section(report, "orders.dat") == [
        replaced("sweep 2"),
        f"3 writing {A} unclear 1 256-319",
    ], report


shop.create_usual("orders.dat")
check_lock_left_on_the_old_file()
check_lock_released_before_the_replacement()
check_file_moved_aside_and_back()
check_same_record_locked_in_both_files()
check_file_rewritten_in_place()
check_new_file_with_the_same_inode_number()
check_file_cut_short_in_place()
