#!/usr/bin/env python3
"""Checks what's said of data files that are links. Standard error must always be empty."""
import ctypes
import errno
import itertools
import os
import stat
import struct

import shop

OPENAT2, RESOLVE_BENEATH = 437, 8
SKIPPED = "NOT SURVEYED in sweeps 1-4: "
LEADS_OUT = f"{SKIPPED}it's a link that leads out of the folder"
SURVEYED = "No locks seen."


def check_link_out_and_link_in():
    shop.create_usual("orders.dat", "parts.dat", "stock.dat")
    os.rename("shop/parts.dat", "parts.dat")
    os.symlink("../parts.dat", "shop/parts.dat")
    os.rename("shop/stock.dat", "shop/stock-2027.dat")
    os.symlink("stock-2027.dat", "shop/stock.dat")

    report = shop.survey(sweeps=4, exit_code=1)
    assert shop.section(report, "parts.dat") == [LEADS_OUT], report
    assert shop.section(report, "orders.dat") == shop.section(report, "stock.dat") == [SURVEYED], report


def kernel_verdict(target, shown_as):
    """The line for a link to this relative target, by what the kernel finds if it can't leave shop."""
    how = struct.pack("QQQ", os.O_PATH, 0, RESOLVE_BENEATH)
    folder = os.open("shop", os.O_PATH)
    while True:
        found = ctypes.CDLL(None, use_errno=True).syscall(OPENAT2, folder, os.fsencode(target), how, len(how))
        if found >= 0 or ctypes.get_errno() != errno.EAGAIN:  # That follows a rename anywhere at all.
            break
    os.close(folder)
    if found < 0:
        return {
            errno.EXDEV: LEADS_OUT,
            errno.ENOENT: f"{SKIPPED}there's no such file",
            errno.ENOTDIR: f"{SKIPPED}there's no such file",
            errno.ELOOP: f"{SKIPPED}{shown_as}: the path or the operation is invalid",
        }[ctypes.get_errno()]

    mode = os.fstat(found).st_mode
    os.close(found)
    return SURVEYED if stat.S_ISREG(mode) else f"{SKIPPED}it isn't a regular file"


def survey_links(targets, folder="shop"):
    """Returns the name of a link to each target, and its one line in the report."""
    names = [f"link{number}" for number in range(len(targets))]
    with open("layouts.csv", "w") as table:
        table.writelines(["file,header,record\n", *[f"{name},0,1\n" for name in names]])
    for name, target in zip(names, targets):
        os.symlink(target, f"shop/{name}")

    sections = shop.survey(sweeps=4, exit_code=1, folder=folder).split("\n\n")[1:]
    for name in names:
        os.remove(f"shop/{name}")
    return [tuple(section.split("\n  ")) for section in sections[: len(names)]]


def make_maze():
    os.makedirs("shop/sub")
    os.makedirs("backup/shop")
    for path in ("file", "shop/file", "shop/sub/file", "shop/caf\udce9", "backup/shop/file"):
        open(path, "w").close()
    links = {"in": "sub/file", "out": "../file", "up": "..", "down": "sub", "loop": "loop", "sub/up": ".."}
    for name, target in links.items():
        os.symlink(target, f"shop/{name}")
    os.symlink("shop", "alias")


def check_every_short_route():
    steps = ["..", ".", "file", "sub", "shop", "in", "out", "up", "down", "loop", "caf\udce9"]
    routes = ["/".join(route) for size in (1, 2, 3) for route in itertools.product(steps, repeat=size)]
    for start in ("", f"{os.getcwd()}/shop/"):
        for route, (name, line) in zip(routes, survey_links([start + route for route in routes]), strict=True):
            assert line == kernel_verdict(route, f"shop/{name}"), (start, route, line)


def check_full_paths():
    """One stays inside if it begins with the folder's real path, or the one that the survey was given."""
    here = os.getcwd()
    os.symlink(f"{here}/shop/file", "shop/sub/full")
    for folder in ("shop", "./shop/", f"{here}/shop", "alias", "./alias/", f"{here}/alias", "shop/up/shop"):
        expected = {
            f"{here}/shop/file": SURVEYED,
            f"/{here}/./shop//file": SURVEYED,
            f"{os.path.join(here, folder)}/file": SURVEYED,
            "sub/full": SURVEYED,
            f"{here}/alias/file": SURVEYED if "alias" in folder else LEADS_OUT,
            f"{here}/alias/out": LEADS_OUT,
            f"{here}/backup/shop/file": LEADS_OUT,
            f"{here}/backup/../shop/file": LEADS_OUT,
            f"{here}/shopping": LEADS_OUT,
            f"{here}/layouts.csv": LEADS_OUT,
            "/shop/file": LEADS_OUT,
            "/": LEADS_OUT,
        }
        lines = [line for _, line in survey_links(list(expected), folder)]
        assert dict(zip(expected, lines)) == expected, (folder, lines)


def check_real_lack_of_permission():
    os.chmod("shop/file", 0)
    os.chmod("shop/sub", 0)
    found = survey_links(["file", "sub/file"])
    os.chmod("shop/sub", 0o755)
    assert found == [
        ("link0", f"{SKIPPED}Permission denied"),
        ("link1", f"{SKIPPED}shop/link1: access is denied"),
    ], found


shop.obey_permissions()
check_link_out_and_link_in()
make_maze()
check_every_short_route()
check_full_paths()
check_real_lack_of_permission()
