#!/usr/bin/env python3
"""Checks the reason that's given when another folder takes the place of the one being surveyed."""
import contextlib
import functools
import itertools
import os
import shutil
import tempfile
import threading

import shop
import timeline

FILES = "orders.dat", "parts.dat", "stock.dat"
OTHERS = "The other sweeps saw no locks."


def make_folder(path):
    os.makedirs(path)
    for name in FILES:
        shop.new_file(f"{path}/{name}")


def point(link, target):
    os.symlink(target, "new_link")
    os.rename("new_link", link)


def check(report, *lines):
    for name in FILES:
        assert shop.section(report, name) == list(lines), report


def replaced(sweeps):
    return f"NOT SURVEYED in {sweeps}: the folder was replaced"


def replace_folder():
    os.rename("shop", "old")
    make_folder("shop")


def check_folder_renamed():
    check(timeline.play({2: replace_folder}, exit_code=1), replaced("sweeps 3-4"), OTHERS)


def check_folder_renamed_with_nothing_in_its_place():
    shop.create_usual("orders.dat")
    report = timeline.play({2: lambda: os.rename("shop", "old")}, sweeps=3, exit_code=1)
    assert shop.section(report, "orders.dat") == ["NOT SURVEYED in sweep 3: there's no such file", OTHERS], report


def check_link_pointed_elsewhere():
    os.rename("shop", "old")
    make_folder("new")
    point("shop", "old")
    check(timeline.play({2: lambda: point("shop", "new")}, exit_code=1), replaced("sweeps 3-4"), OTHERS)


def check_folder_removed_and_made_again():
    """The new folder mustn't pass for the old one by getting its inode number."""
    report = timeline.play({2: lambda: (shutil.rmtree("shop"), make_folder("shop"))}, exit_code=1)
    check(report, replaced("sweeps 3-4"), OTHERS)


def check_folder_replaced_before_the_table_comes():
    def send_table():
        with open("table") as table, open("layouts.csv", "w") as pipe:
            replace_folder()
            pipe.write(table.read())

    os.rename("layouts.csv", "table")
    os.mkfifo("layouts.csv")
    threading.Thread(target=send_table, daemon=True).start()
    check(shop.survey(sweeps=4, exit_code=1), replaced("sweeps 1-4"))


def check_timeline(swapped, marks):
    """In sweeps 2 and 3, the folder is the same (s), another (a), or the same but unreadable (u).

    The folder is named through a link, and `swapped` is the name that changes places with a twin.
    """
    os.renames("shop", "site/data")
    make_folder("site/data.twin")
    make_folder("site.twin/data")
    point("shop", "site/data")
    point("shop.twin", "site/data.twin")

    def change(before, after):
        if (before == "a") != (after == "a"):
            for old, new in ((swapped, "spare"), (f"{swapped}.twin", swapped), ("spare", f"{swapped}.twin")):
                os.rename(old, new)
        for name in FILES:
            os.chmod(f"shop/{name}", 0 if after == "u" else 0o644)

    steps = itertools.pairwise(["s", *marks, "s"])
    changes = {sweep: functools.partial(change, *step) for sweep, step in enumerate(steps, 1)}
    report = timeline.play(changes, exit_code=1)

    reasons = {"a": "the folder was replaced", "u": "Permission denied"}
    sweeps = ["sweeps 2-3"] if marks[0] == marks[1] else ["sweep 2", "sweep 3"]
    lines = [f"NOT SURVEYED in {when}: {reasons[mark]}" for when, mark in zip(sweeps, marks) if mark != "s"]
    check(report, *lines, OTHERS)


shop.obey_permissions()
for case in (
    *[
        functools.partial(check_timeline, swapped, marks)
        for marks in ("us", "su", "uu", "as", "sa", "aa", "au", "ua")
        for swapped in ("shop", "site/data", "site")
    ],
    check_folder_renamed,
    check_folder_renamed_with_nothing_in_its_place,
    check_link_pointed_elsewhere,
    check_folder_removed_and_made_again,
    check_folder_replaced_before_the_table_comes,
):
    with tempfile.TemporaryDirectory(dir=os.getcwd()) as folder, contextlib.chdir(folder):
        shop.create_usual(*FILES)
        case()
