"""Draws the sellers and orders that check_reports.py gives to the program."""

import random
from datetime import datetime, time, timedelta

import plain_rules
from model import Order, Row

rng = random.Random()


def event_after(placed, hours):
    """One in five is at the very last moment of its day, which the file gives as a bare date."""
    at = placed + timedelta(hours=rng.randrange(hours))
    return datetime.combine(at.date(), time.max) if rng.random() < 0.2 else at


def random_row(id, fault_rate, today):
    placed = datetime.combine(today, time(9)) - timedelta(minutes=rng.randrange(-2 * 1440, 95 * 1440))
    if rng.random() >= fault_rate:
        return Row(id, Order(placed, event_after(placed, 24)), rng.random() < 0.05)
    shipped, cancelled = (rng.choice([None, event_after(placed, 200)]) for _ in range(2))
    party = cancelled and rng.choice(["buyer", "seller"])
    return Row(id, Order(placed, shipped, cancelled, party), rng.random() < 0.3)


def good_row(id, today):
    """An order that's placed and shipped today, at any time."""
    placed, shipped = sorted(datetime.combine(today, time(rng.randrange(24), rng.randrange(60))) for _ in range(2))
    return Row(id, Order(placed, rng.choice([shipped, datetime.combine(today, time.max)])), rng.random() < 0.05)


def unshipped_row(id, today):
    """An order of today or yesterday, so it isn't due yet."""
    placed = datetime.combine(today - timedelta(rng.randrange(2)), time(rng.randrange(24)))
    return Row(id, Order(placed), rng.random() < 0.3)


def year_old_row(id, today):
    """Its events are about 365 days after its placing, and on either side of the last 90 days or within them."""
    row = random_row(id, 0.5, today + timedelta(rng.choice([0, 20, -20])))
    return row._replace(order=row.order._replace(placed_at=row.order.placed_at - timedelta(rng.randint(362, 366))))


def random_seller(today):
    fault_rate = rng.choice([0, 0.03, 0.1, 0.3, 1])
    rows = [random_row(f"S-{n}", fault_rate, today) for n in range(rng.randint(1, rng.choice([10, 60, 400])))]
    return rows + [year_old_row(f"Y-{n}", today) for n in range(rng.choice([0, 0, 1, 12]))]


def with_exempt_orders(sellers, today):
    placed = datetime.combine(today, time(9)) - timedelta(days=20)
    exempt = [Row("X-1", Order(placed), True), Row("X-2", Order(placed, None, placed, "seller"), True)]
    return {name: rows + exempt * rng.randrange(2) for name, rows in sellers.items()}


def with_faultless_orders(sellers, today):
    """Adds an order of any age that's prompt, withdrawn in time or not due yet."""

    def faultless():
        row = random_row("F-1", rng.choice([0, 1]), today)
        is_fault = plain_rules.outcome(row.order, today) in ("late", "seller_cancelled")
        return faultless() if is_fault else row

    return {name: rows + [faultless()] for name, rows in sellers.items()}


def first(count, sellers):
    return dict(list(sellers.items())[:count])
