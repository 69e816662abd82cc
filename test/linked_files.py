#!/usr/bin/env python3
"""Checks what's said of data files that are links. Standard error must always be empty."""
import os

import shop

LEADS_OUT = "NOT SURVEYED in sweeps 1-4: it's a link that leads out of the folder"
SURVEYED = "No locks seen."


def check_link_out_and_link_in():
    shop.create(*[(name, 128, 64, 20) for name in ("orders.dat", "parts.dat", "stock.dat")])
    os.rename("shop/parts.dat", "parts.dat")
    os.symlink("../parts.dat", "shop/parts.dat")
    os.rename("shop/stock.dat", "shop/stock-2027.dat")
    os.symlink("stock-2027.dat", "shop/stock.dat")

    report = shop.survey(sweeps=4, exit_code=1)
    assert shop.section(report, "parts.dat") == [LEADS_OUT], report
    assert shop.section(report, "orders.dat") == shop.section(report, "stock.dat") == [SURVEYED], report


check_link_out_and_link_in()
