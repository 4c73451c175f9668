"""The marketplace's older seller rating: classifies orders, and scores them in rounded percentages.

All times are local to Turkey, and carry no zone.
"""

from dataclasses import dataclass
from datetime import date, datetime, time, timedelta
from functools import cache

ON_TIME = "on_time"
LATE = "late"
SELLER_CANCELLED = "seller_cancelled"
BUYER_CANCELLED = "buyer_cancelled"
PENDING = "pending"

CUTOFF = time(15, 0)
WINDOW_DAYS = 90
BADGES = [("gold", 95), ("silver", 90), ("bronze", 80)]

# As (month, day).
NATIONAL_HOLIDAYS = {(1, 1), (4, 23), (5, 1), (5, 19), (7, 15), (8, 30), (10, 29)}

# The first days of Ramazan Bayramı, which lasts three days, and of Kurban Bayramı, which lasts four.
FEASTS = {
    2024: (date(2024, 4, 10), date(2024, 6, 16)),
    2025: (date(2025, 3, 30), date(2025, 6, 6)),
    2026: (date(2026, 3, 20), date(2026, 5, 27)),
    2027: (date(2027, 3, 9), date(2027, 5, 16)),
    2028: (date(2028, 2, 26), date(2028, 5, 5)),
    2029: (date(2029, 2, 14), date(2029, 4, 24)),
    2030: (date(2030, 2, 4), date(2030, 4, 13)),
}


class UnknownYear(Exception):
    """FEASTS lacks this year, so its working days can't be told."""

    def __init__(self, year):
        super().__init__(f"the feast days of {year} aren't known")
        self.year = year


@dataclass(frozen=True)
class Order:
    placed_at: datetime
    shipped_at: datetime | None = None
    cancelled_at: datetime | None = None
    cancelled_by: str | None = None  # "buyer" or "seller"


@cache
def is_working_day(day):
    if day.year not in FEASTS:
        raise UnknownYear(day.year)
    ramazan, kurban = FEASTS[day.year]
    is_feast = 0 <= (day - ramazan).days < 3 or 0 <= (day - kurban).days < 4
    return day.weekday() < 5 and not is_feast and (day.month, day.day) not in NATIONAL_HOLIDAYS


def next_working_day(day):
    day += timedelta(days=1)
    while not is_working_day(day):
        day += timedelta(days=1)
    return day


def ship_by(placed_at):
    """The last day on which the courier may get the parcel: the working day after work can begin."""
    start = placed_at.date()
    if not is_working_day(start) or placed_at.time() >= CUTOFF:
        start = next_working_day(start)
    return next_working_day(start)


def classify(order, today):
    """How the order stands on `today`. Whatever is dated later hasn't happened yet."""
    due = ship_by(order.placed_at)
    is_cancelled = order.cancelled_at is not None and order.cancelled_at.date() <= today
    is_shipped = order.shipped_at is not None and order.shipped_at.date() <= today

    if is_cancelled and order.cancelled_by == "seller":
        return SELLER_CANCELLED
    if is_cancelled and not (is_shipped and order.shipped_at <= order.cancelled_at):
        # A buyer who gave up on an overdue order doesn't clear the seller.
        return BUYER_CANCELLED if order.cancelled_at.date() <= due else LATE
    if is_shipped:
        return ON_TIME if order.shipped_at.date() <= due else LATE
    return PENDING if today <= due else LATE


def percent(part, whole):
    return round(100 * part / whole) if whole else 0


def rate(orders, today):
    """One seller's score from 0 to 100, and the name of the badge or None."""
    recent = [order for order in orders if 0 <= (today - order.placed_at.date()).days < WINDOW_DAYS]
    outcomes = [classify(order, today) for order in recent]
    on_time, late, cancelled = map(outcomes.count, (ON_TIME, LATE, SELLER_CANCELLED))

    on_time_percent = percent(on_time, on_time + late)
    cancelled_percent = percent(cancelled, on_time + late + cancelled)
    score = max(0, on_time_percent - 2 * cancelled_percent)
    return score, next((name for name, bar in BADGES if score >= bar), None)
