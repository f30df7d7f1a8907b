"""A made-up warehouse for the scripts, and a plain model of it that shares no code with the program."""
import itertools
import json
import os
import random
import re
import subprocess
import sys

REACH_SECONDS = {"low": 4, "middle": 0, "high": 3}
SHELF_WIDTH = 100


def run(*arguments):
    done = subprocess.run([os.environ["PROGRAM"], *arguments], capture_output=True, encoding="utf-8")
    assert done.returncode == 0, f"{arguments} exited with {done.returncode}: {done.stderr}"
    return done.stdout


def peak_megabytes(date, orders):
    """Runs a night, which has to learn all of these orders, and returns the most memory that it used."""
    write_orders(date, orders)
    command = [os.environ["PROGRAM"], "night", "orders.csv", "--date", date]
    with subprocess.Popen(command, stdout=subprocess.DEVNULL, stderr=subprocess.PIPE, text=True) as night:
        notes = night.stderr.read()
        _, status, usage = os.wait4(night.pid, 0)
    assert status == 0 and f"learned {len(orders):,} order" in notes and "skipped" not in notes, notes
    return usage.ru_maxrss // (1024 * 1024 if sys.platform == "darwin" else 1024)


def write_orders(date, orders):
    lines = [(date, number, item) for number, order in enumerate(orders) for item in order]
    write_csv("orders.csv", "date,order,item", lines)


def write_csv(name, header, rows):
    with open(name, "w") as file:
        file.write(header + "\n")
        file.writelines(",".join(map(str, row)) + "\n" for row in rows)


def listed_moves(sheet):
    """Returns each move's number and its steps, which are (item, from, to)."""
    blocks = re.findall(r"^#(\d+) .*\n((?:  .*\n)+)", sheet, re.M)
    return [(number, re.findall(r"Take (\S+) from (\S+) to (\S+)", text)) for number, text in blocks]


def printed_figures(sheet):
    """Returns each move's daily saving, labor and days to repay, as they're printed."""
    return re.findall(r"Saves (.*)/day\. Takes (.*), repaid in (\d+) day", sheet)


def in_words(seconds, rounded):
    return f"{rounded(seconds)} sec" if seconds < 120 else f"{rounded(seconds / 60)} min"


class Warehouse:
    """Goods are put anywhere. A few are popular, and each has a companion."""

    def __init__(self, aisles, bays, **settings):
        self.random = random.Random(1)
        self.cross_aisles = [0, bays + 1]
        self.has_rules = False
        self.shelves, self.items, self.homes = {}, {}, {}
        for aisle in range(aisles):
            for bay in range(1, bays + 1)[:: -1 if aisle % 2 else 1]:
                for level, height, max_kg in [("low", 60, 120), ("middle", 45, 60), ("high", 30, 30)]:
                    self.add_shelf(f"{aisle}-{bay}-{level}", aisle, bay, level, height, max_kg)

        self.ranked = self.random.sample(list(self.items), len(self.items))
        self.popularity = list(itertools.accumulate(1 / (n + 5) for n in range(len(self.ranked))))
        self.write_site(aisles, settings)
        self.write_stock()

    def add_shelf(self, name, aisle, along, level, height, max_kg):
        self.shelves[name] = dict(
            stop=len(self.shelves), aisle=aisle, along=along, level=level, height=height, max_kg=max_kg
        )
        for _ in range(self.random.choice([1, 2, 2, 2])):
            item = f"item{len(self.items)}"
            draw = self.random.randint
            self.items[item] = dict(
                first_home=name, width=draw(30, 50), height=draw(10, height), kg=draw(1, max_kg // 2)
            )
            self.homes[item] = name

    def add_rules(self, chilled_aisles):
        """Chills the first aisles and most of their goods, closes a few shelves and pins a few items."""
        for shelf in self.shelves.values():
            shelf["zone"] = "chilled" if shelf["aisle"] < chilled_aisles else "general"
            shelf["closed"] = "yes" if self.random.random() < 0.05 else "no"
        for name, item in self.items.items():
            here = self.shelves[self.homes[name]]["zone"]
            item["zones"] = self.random.choices([here, "chilled|general", "chilled"], [90, 8, 2])[0]
            item["pinned"] = "yes" if self.random.random() < 0.1 else "no"
        self.has_rules = True
        self.write_stock()

    def close_aisle(self, aisle):
        for shelf in self.shelves.values():
            if shelf["aisle"] == aisle:
                shelf["closed"] = "yes"
        self.write_stock()

    def objection(self, item, shelf):
        if self.shelves[shelf]["closed"] == "yes":
            return "closed"
        return None if self.shelves[shelf]["zone"] in self.items[item]["zones"].split("|") else "zone"

    def write_site(self, aisles, settings):
        aisle_map = {
            "aisles_m": {aisle: 3 * aisle for aisle in range(aisles)},
            "cross_aisles_m": self.cross_aisles,
            "desk": {"across_m": 0, "along_m": 0},
        }
        with open("site.json", "w") as file:
            json.dump({"map": aisle_map, **settings}, file)

    def write_stock(self):
        """Writes the shelves and the items. Like an old export, it gives each item its first home."""
        shelf_rules, item_rules = (["zone", "closed"], ["zones", "pinned"]) if self.has_rules else ([], [])
        write_csv(
            "shelves.csv",
            ",".join(["shelf,aisle,along_m,level,width_cm,height_cm,depth_cm,max_kg", *shelf_rules]),
            [
                (name, s["aisle"], s["along"], s["level"], SHELF_WIDTH, s["height"], 50, s["max_kg"])
                + tuple(s[rule] for rule in shelf_rules)
                for name, s in self.shelves.items()
            ],
        )
        write_csv(
            "items.csv",
            ",".join(["item,shelf,width_cm,height_cm,depth_cm,weight_kg", *item_rules]),
            [
                (name, i["first_home"], i["width"], i["height"], 40, i["kg"])
                + tuple(i[rule] for rule in item_rules)
                for name, i in self.items.items()
            ],
        )

    def draw_orders(self, count, most_draws=3):
        orders = []
        for _ in range(count):
            draws = self.random.randint(1, most_draws)
            ranks = self.random.choices(range(len(self.ranked)), cum_weights=self.popularity, k=draws)
            ranks += [rank ^ 1 for rank in ranks if self.random.random() < 0.4]
            orders.append([self.ranked[rank] for rank in sorted(set(ranks)) if rank < len(self.ranked)])
        return orders

    def night(self, date, orders, made):
        write_orders(date, orders)
        with open("made.txt", "w") as file:
            file.write("\n".join(made))
        return run("night", "orders.csv", "--made", "made.txt", "--date", date, "--format", "plain")

    def walk(self, a, b):
        if a["aisle"] == b["aisle"]:
            return abs(a["along"] - b["along"])
        ends = min(abs(a["along"] - end) + abs(b["along"] - end) for end in self.cross_aisles)
        return 3 * abs(a["aisle"] - b["aisle"]) + ends

    def picking_seconds(self, orders, homes):
        desk, seconds = dict(aisle=0, along=0), 0
        for order in orders:
            route = sorted((self.shelves[homes[item]] for item in order), key=lambda shelf: shelf["stop"])
            seconds += sum(map(self.walk, [desk] + route, route + [desk]))
            seconds += sum(REACH_SECONDS[shelf["level"]] for shelf in route)
        return seconds

    def labor_seconds(self, steps):
        seconds = 0
        for item, source, target in steps:
            kg, a, b = self.items[item]["kg"], self.shelves[source], self.shelves[target]
            trip = 2 * self.walk(a, b) + REACH_SECONDS[a["level"]] + REACH_SECONDS[b["level"]]
            seconds += 120 + 2 * kg + -(-kg // 25) * trip
        return seconds

    def check_limits(self, homes):
        held = {name: [] for name in self.shelves}
        for item, home in homes.items():
            held[home].append(self.items[item])
        for name, shelf in self.shelves.items():
            assert sum(item["width"] for item in held[name]) <= SHELF_WIDTH, f"{name} is overfull"
            assert sum(item["kg"] for item in held[name]) <= shelf["max_kg"], f"{name} is overloaded"
            assert all(item["height"] <= shelf["height"] for item in held[name]), f"{name} is too low"


def after(homes, steps):
    assert all(homes[item] == source for item, source, _ in steps), f"{steps} starts elsewhere"
    return {**homes, **{item: target for item, _, target in steps}}
