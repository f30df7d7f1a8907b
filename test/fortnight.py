#!/usr/bin/env python3
"""Runs a fortnight of nights, in which staff skip some moves, and checks every rule against a model."""
import sys
from fractions import Fraction
from math import ceil, floor

sys.dont_write_bytecode = True
from made_up import Warehouse, after, in_words, listed_moves, printed_figures, run

REST_DAYS = 5

# The model has to know what's in the sample. Even with this half-life an order can expire, but the
# draws depend only on the dates, and on these none does. Each night checks that.
house = Warehouse(aisles=8, bays=15, rest_days=REST_DAYS, half_life_days=36500, sample_size=9999)
run("setup", "site.json", "shelves.csv", "items.csv")
first_homes, sample, made, moved_on = house.homes, [], [], {}
labor_spent = 0

for day in range(1, 15):
    orders = house.draw_orders(200)
    sample += orders
    sheet = house.night(f"1991-03-{day:02}", orders, made)
    assert f"a sample of {len(sample):,} orders, and 200 orders a day" in sheet, sheet
    saved_homes = [tuple(row.split(",")[:2]) for row in run("layout").splitlines()[1:]]
    assert saved_homes == list(house.homes.items()), "the layout isn't what was confirmed"

    moves = listed_moves(sheet)
    assert 1 <= len(moves) <= 10, sheet
    tonight = in_turn = house.homes
    seconds_tonight = seconds_in_turn = house.picking_seconds(sample, tonight)
    made = []
    for (number, steps), figures in zip(moves, printed_figures(sheet), strict=True):
        labor = house.labor_seconds(steps)
        alone = seconds_tonight - house.picking_seconds(sample, after(tonight, steps))
        in_turn = after(in_turn, steps)
        saved = seconds_in_turn - house.picking_seconds(sample, in_turn)
        seconds_in_turn -= saved
        assert min(alone, saved) * 200 * 30 >= labor * len(sample), f"#{number} doesn't repay"
        daily = Fraction(min(alone, saved) * 200, len(sample))
        assert figures == (in_words(daily, floor), in_words(labor, ceil), str(ceil(labor / daily))), sheet
        assert all(day - moved_on.get(item, -99) >= REST_DAYS for item, _, _ in steps), f"#{number} rests"
        house.check_limits(after(tonight, steps))

        if house.random.random() < 0.7:
            made.append(number)
            house.homes = after(house.homes, steps)
            house.check_limits(house.homes)
            moved_on.update({item: day + 1 for item, _, _ in steps})
            labor_spent += labor

# The moves also have to pay on a month of orders that the program never saw.
month = house.draw_orders(200 * 30)
before, now = house.picking_seconds(month, first_homes), house.picking_seconds(month, house.homes)
print(f"{labor_spent} s of labor saves {before - now} s a month, or {1 - now / before:.0%} of picking")
assert before - now > 3 * labor_spent
