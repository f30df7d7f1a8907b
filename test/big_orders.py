#!/usr/bin/env python3
"""Checks that a stock count, or a night of big orders, takes under 1 GB among 52,000 items."""
import os
import sys

sys.dont_write_bytecode = True
from made_up import Warehouse, peak_megabytes, run

house = Warehouse(aisles=100, bays=100)
for count, size in [(1, 16_000), (300, 600)]:
    run("setup", "site.json", "shelves.csv", "items.csv")
    peak = peak_megabytes("2020-03-01", [house.random.sample(house.ranked, size) for _ in range(count)])
    print(f"{count} x {size} lines took {peak} MB")
    assert peak < 1000
    os.remove("warehouse.data")
