#!/usr/bin/env python3
"""Checks the reason that's given when another folder takes the place of the one being surveyed."""
import contextlib
import os
import tempfile

import shop
import watcher

FILES = "orders.dat", "parts.dat", "stock.dat"
OTHERS = "The other sweeps saw no locks."


def make_folder(path):
    os.makedirs(path)
    for name in FILES:
        with open(f"{path}/{name}", "wb") as file:
            file.truncate(1408)


def point(link, target):
    os.symlink(target, "new_link")
    os.rename("new_link", link)


def survey(after, **options):
    """`after` maps a sweep's number to the change that's made between it and the next."""
    opens, changes = 0, {len(FILES) * sweep: change for sweep, change in after.items()}

    def on_call(call):
        nonlocal opens
        opens += call.opens()
        if call.starts_reading_list() and opens in changes:
            changes.pop(opens)()

    report = watcher.survey(on_call, sweeps=4, exit_code=1, **options)
    assert not changes
    return report


def check(report, *lines):
    for name in FILES:
        assert shop.section(report, name) == list(lines), report


def replaced(sweeps):
    return f"NOT SURVEYED in {sweeps}: the folder was replaced"


def replace():
    os.rename("shop", "old")
    make_folder("shop")


def check_folder_renamed():
    check(survey({2: replace}), replaced("sweeps 3-4"), OTHERS)


def check_link_pointed_elsewhere():
    os.rename("shop", "old")
    make_folder("new")
    point("shop", "old")
    check(survey({2: lambda: point("shop", "new")}), replaced("sweeps 3-4"), OTHERS)


for case in (
    check_folder_renamed,
    check_link_pointed_elsewhere,
):
    with tempfile.TemporaryDirectory(dir=os.getcwd()) as folder, contextlib.chdir(folder):
        shop.create(*[(name, 128, 64, 20) for name in FILES])
        case()
