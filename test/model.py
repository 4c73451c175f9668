#!/usr/bin/env python3
"""Checks the built program, $PROGRAM, against a plain model, on a generated marketplace.

The model follows README.md, and shares no code with the program or the old module. It finds the
way to the next badge by adding one order at a time. The argument is the number of sellers.
"""

import csv
import os
import random
import re
import subprocess
import sys
from collections import namedtuple
from datetime import date, datetime, time, timedelta
from fractions import Fraction

sys.dont_write_bytecode = True
import plain_rules

# The window before this day has a new year and a feast in it.
TODAY = date(2027, 3, 16)
MORNING = datetime.combine(TODAY, time(9))
BARS = {"no badge": 0, "bronze": 80, "silver": 90, "gold": 95}
RANKS = list(BARS)
COLUMNS = "order_id seller placed_at shipped_at cancelled_at cancelled_by courier_failed".split()

Order = namedtuple("Order", "placed_at shipped_at cancelled_at cancelled_by", defaults=[None] * 3)
Row = namedtuple("Row", "id order courier_failed")
GOOD = Order(MORNING, MORNING)
rng = random.Random(1)


def random_row(id, fault_rate):
    placed = MORNING - timedelta(minutes=rng.randrange(-2 * 1440, 95 * 1440))
    if rng.random() >= fault_rate:
        return Row(id, Order(placed, placed + timedelta(hours=rng.randrange(24))), rng.random() < 0.05)
    shipped, cancelled = (rng.choice([None, placed + timedelta(hours=rng.randrange(200))]) for _ in range(2))
    party = cancelled and rng.choice(["buyer", "seller"])
    return Row(id, Order(placed, shipped, cancelled, party), rng.random() < 0.3)


def random_seller():
    fault_rate = rng.choice([0, 0.03, 0.1, 0.3, 1])
    return [random_row(f"S-{n}", fault_rate) for n in range(rng.randint(1, rng.choice([10, 60, 400])))]


def points(row):
    """What an order earns and loses."""
    age = (TODAY - row.order.placed_at.date()).days
    weight = 3 - age // 30 if 0 <= age < 90 else 0
    outcome = plain_rules.outcome(row.order, TODAY)
    cost = 0 if row.courier_failed else {"late": 1, "seller_cancelled": 2}.get(outcome, 0)
    return weight * (outcome == "on_time"), weight * cost


def fraction(rows):
    earned, lost = map(sum, zip(*map(points, rows)))
    return earned, earned + lost + 6


def badge(earned, total):
    return [name for name, bar in BARS.items() if Fraction(earned, total) >= Fraction(bar, 100)][-1]


def expected_cells(rows):
    old_score, old_badge = plain_rules.old_rating([row.order for row in rows], TODAY)
    old_badge = old_badge or "no badge"
    earned, total = fraction(rows)
    now = badge(earned, total)
    change = "same" if now == old_badge else "up" if BARS[now] > BARS[old_badge] else "down"
    way_up = "-"
    if now != "gold":
        count = 1
        while (better := badge(earned + 3 * count, total + 3 * count)) == now:
            count += 1
        way_up = f"{better} in {count:,} good order{'s' * (count > 1)}"
    shown = "%d.%d%%" % divmod(1000 * earned // total, 10)
    return [f"{old_score}%", old_badge, f"{earned}/{total}", shown, now, change, way_up]


def run(command, sellers):
    lines = [
        [id, name, order.placed_at, order.shipped_at, order.cancelled_at, order.cancelled_by, courier_failed]
        for name, rows in sellers.items()
        for id, order, courier_failed in rows
    ]
    rng.shuffle(lines)
    with open("orders.csv", "w", newline="", encoding="utf-8") as file:
        csv.writer(file).writerows([COLUMNS, *lines])
    arguments = [os.environ["PROGRAM"], command, "orders.csv", "--today", str(TODAY)]
    return subprocess.check_output(arguments, encoding="utf-8")


def compare(sellers):
    table = run("compare", sellers).split("\n\n")[0].splitlines()[1:]
    return {name: cells for name, *cells in (re.split("  +", line) for line in table)}


def check_comparison(sellers, table):
    assert list(table) == sorted(sellers, key=lambda name: (-Fraction(*fraction(sellers[name])), name))
    for name, rows in sellers.items():
        assert table[name] == expected_cells(rows), (name, table[name], expected_cells(rows))
    assert {cells[4] for cells in table.values()} == set(BARS), "the sample should reach every badge"


def check_named_orders(sellers):
    letters = re.split(r"^== (.*), on .* ==$", run("explain", sellers), flags=re.M)[1:]
    assert sorted(letters[::2]) == sorted(sellers)
    for name, letter in zip(letters[::2], letters[1::2]):
        named = [(id, int(lost)) for id, lost in re.findall(r"^(S-\d+) .* (\d+)$", letter, re.M)]
        faults = [(row.id, lost) for row in sellers[name] if (lost := points(row)[1])]
        assert sorted(named) == sorted(faults), letter

        # Taking out the orders that are said to stand in the way lifts the badge. One fewer doesn't.
        if said := re.search(r"Without the first (\d*) ?orders? listed", letter):
            count, (earned, total) = int(said[1] or 1), fraction(sellers[name])
            fewer, enough = (badge(earned, total - sum(lost for _, lost in named[:n])) for n in (count - 1, count))
            assert fewer == badge(earned, total) != enough, letter


def check_the_promise(sellers, table):
    """Adds the printed number of good orders to the file, and then one fewer."""
    goals = {name: re.match(r"(\w+) in ([\d,]+)", cells[6]) for name, cells in table.items()}
    goals = {name: (goal[1], int(goal[2].replace(",", ""))) for name, goal in goals.items() if goal}
    for short_by in (0, 1):
        after = compare({
            name: sellers[name] + [Row(f"N-{n}", GOOD, False) for n in range(count - short_by)]
            for name, (_, count) in goals.items()
        })
        for name, (promised, _) in goals.items():
            assert after[name][4] == RANKS[RANKS.index(promised) - short_by], (name, after[name])


def check_exempt_orders(sellers, table):
    placed = MORNING - timedelta(days=20)
    exempt = [Row("X-1", Order(placed), True), Row("X-2", Order(placed, None, placed, "seller"), True)]
    after = compare({name: rows + exempt * rng.randrange(2) for name, rows in sellers.items()})
    for name, cells in table.items():
        assert after[name][2:5] == cells[2:5] and after[name][6] == cells[6], name


def main():
    count = int(sys.argv[1]) if sys.argv[1:] else 400
    sellers = {f'Şen, "{n}"': random_seller() for n in range(count)}
    table = compare(sellers)
    check_comparison(sellers, table)
    check_named_orders(sellers)
    check_the_promise(sellers, table)
    check_exempt_orders(sellers, table)


main()
