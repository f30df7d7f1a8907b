#!/usr/bin/env python3
"""Runs each command on a large warehouse: 30,000 shelves, 52,000 items and 50,000 orders a night."""
import sys
import time

sys.dont_write_bytecode = True
from made_up import Warehouse, after, listed_moves, run

house = Warehouse(aisles=100, bays=100)
run("setup", "site.json", "shelves.csv", "items.csv")
made = []
for date in ["2020-03-01", "2020-03-02"]:
    orders = house.draw_orders(50_000, most_draws=6)
    started = time.monotonic()
    moves = listed_moves(house.night(date, orders, made))
    print(f"{sum(map(len, orders))} order lines took {time.monotonic() - started:.1f} s")
    assert len(moves) == 10
    made = [number for number, _ in moves]
    for _, steps in moves:
        house.homes = after(house.homes, steps)

# The second night's moves are reported by hand.
run("moved", *[name for _, steps in moves for item, _, target in steps for name in (item, target)])
house.check_limits(house.homes)
assert dict(row.split(",")[:2] for row in run("layout").splitlines()[1:]) == house.homes

# Then ten aisles are chilled, and staff turn down two long lists.
house.add_rules(chilled_aisles=10)
run("setup", "site.json", "shelves.csv", "items.csv")
objections = [(item, home, house.objection(item, home)) for item, home in house.homes.items()]
misplaced = [",".join(row) for row in objections if row[2]]
assert run("misplaced").splitlines() == ["item,shelf,reason", *misplaced]

declined = set()
for _ in range(2):
    sheet = run("night", "--moves", "200", "--date", "2020-03-03", "--format", "plain")
    assert f"Misplaced items: {len(misplaced)} (" in sheet
    moves = listed_moves(sheet)
    assert len(moves) == 200
    sent = {(item, target) for _, steps in moves for item, _, target in steps}
    assert all(house.items[item]["pinned"] == "no" and not house.objection(item, to) for item, to in sent)
    assert not sent & declined
    declined |= sent
    printed = run("decline", *[number for number, _ in moves], "--date", "2020-03-03")
    assert printed.splitlines() == [f"Declined #{number} until 2020-03-31." for number, _ in moves]

assert dict(row.split(",")[:2] for row in run("layout").splitlines()[1:]) == house.homes

# Then an aisle is closed, and staff get suggestions along with a long list.
house.close_aisle(50)
run("setup", "site.json", "shelves.csv", "items.csv")
moves = listed_moves(run("night", "--moves", "200", "--date", "2020-03-03", "--format", "plain"))
started = time.monotonic()
header, *rows = [row.split(",") for row in run("misplaced", "--suggest").splitlines()]
print(f"suggestions for {len(rows)} items took {time.monotonic() - started:.1f} s")
assert [",".join(row[:3]) for row in [header, *rows]] == run("misplaced").splitlines()

offers = {item: to for item, _, _, to in rows if to}
assert len(offers) > len(rows) / 2
assert all(house.items[item]["pinned"] == "no" and not house.objection(item, to) for item, to in offers.items())
listed = {item for _, steps in moves for item, _, _ in steps}
assert listed & {row[0] for row in rows} and not listed & offers.keys()
for share in [0, 0.3, 0.7, 1]:
    homes = after(house.homes, [step for _, steps in moves if house.random.random() < share for step in steps])
    house.check_limits({**homes, **offers})
    house.check_limits({**homes, **{item: to for item, to in offers.items() if house.random.random() < 0.5}})

run("moved", *[name for offer in offers.items() for name in offer])
assert len(run("misplaced").splitlines()) == 1 + len(rows) - len(offers)
