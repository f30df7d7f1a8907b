#!/usr/bin/env python3
"""Checks that a night's memory depends on how many lines it has, and not on how they're split into orders."""
import os
import sys

sys.dont_write_bytecode = True
from made_up import Warehouse, peak_megabytes, run

house = Warehouse(aisles=20, bays=40)
count = len(house.ranked)


def peak_for(draw_size):
    """Orders every item five times, which is enough for the search to look at it too."""
    orders = []
    for _ in range(5):
        left = house.random.sample(house.ranked, count)
        while left:
            size = draw_size()
            orders.append(left[:size])
            left = left[size:]
    run("setup", "site.json", "shelves.csv", "items.csv")
    peak = peak_megabytes("2020-03-01", orders)
    os.remove("warehouse.data")
    return peak


in_small_orders = peak_for(lambda: 10)
shapes = {f"up to {most} lines": lambda most=most: house.random.randint(1, most) for most in [100, 1000, count]}
shapes["every item"] = lambda: count
for shape, draw_size in shapes.items():
    peak = peak_for(draw_size)
    print(f"orders of {shape} took {peak} MB, and small ones {in_small_orders} MB")
    assert peak < in_small_orders + 100
