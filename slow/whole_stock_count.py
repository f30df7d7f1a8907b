#!/usr/bin/env python3
"""Checks that one order of all 52,000 items is learned in under 1 GB.

It takes minutes, so the gate doesn't run it. Run it in an empty folder, with the program's path in PROGRAM.
"""
import os
import sys

sys.dont_write_bytecode = True
sys.path.insert(0, os.path.join(os.path.dirname(__file__), "..", "test"))
from made_up import Warehouse, peak_megabytes, run

house = Warehouse(aisles=100, bays=100)
run("setup", "site.json", "shelves.csv", "items.csv")
peak = peak_megabytes("2020-03-01", [house.ranked])
print(f"one order of {len(house.ranked)} lines took {peak} MB")
assert peak < 1000
