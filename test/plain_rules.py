"""The old system's rules, written again from NOTES.md and README.md, for the scripts here to check against.

It mustn't import the old module or share its tables, or one slip would change both.
"""

from bisect import bisect_left
from collections import Counter
from datetime import date, timedelta
from fractions import Fraction

ONE_DAY = timedelta(days=1)


def days(first, last):
    """Both ends are included."""
    return [first + n * ONE_DAY for n in range((last - first).days + 1)]


NATIONAL_HOLIDAYS = {
    "01-01": "New Year's Day",
    "04-23": "National Sovereignty and Children's Day",
    "05-01": "Labour and Solidarity Day",
    "05-19": "Commemoration of Atatürk, Youth and Sports Day",
    "07-15": "Democracy and National Unity Day",
    "08-30": "Victory Day",
    "10-29": "Republic Day",
}

# Each line has the days of Ramazan Bayramı, and then those of Kurban Bayramı.
FEAST_DAYS = {
    date.fromisoformat(day)
    for day in """
        2024-04-10 2024-04-11 2024-04-12    2024-06-16 2024-06-17 2024-06-18 2024-06-19
        2025-03-30 2025-03-31 2025-04-01    2025-06-06 2025-06-07 2025-06-08 2025-06-09
        2026-03-20 2026-03-21 2026-03-22    2026-05-27 2026-05-28 2026-05-29 2026-05-30
        2027-03-09 2027-03-10 2027-03-11    2027-05-16 2027-05-17 2027-05-18 2027-05-19
        2028-02-26 2028-02-27 2028-02-28    2028-05-05 2028-05-06 2028-05-07 2028-05-08
        2029-02-14 2029-02-15 2029-02-16    2029-04-24 2029-04-25 2029-04-26 2029-04-27
        2030-02-04 2030-02-05 2030-02-06    2030-04-13 2030-04-14 2030-04-15 2030-04-16
    """.split()
}

KNOWN_YEARS = range(min(FEAST_DAYS).year, max(FEAST_DAYS).year + 1)
KNOWN_DAYS = days(date(KNOWN_YEARS[0], 1, 1), date(KNOWN_YEARS[-1], 12, 31))
WORKING_DAYS = [
    day
    for day in KNOWN_DAYS
    if day.isoweekday() <= 5 and day.isoformat()[5:] not in NATIONAL_HOLIDAYS and day not in FEAST_DAYS
]


def due(placed_at):
    """The second working day that's left for an order, or None if the known years end before it."""
    earliest = placed_at.date() if placed_at.hour < 15 else placed_at.date() + ONE_DAY
    second = bisect_left(WORKING_DAYS, earliest) + 1
    return WORKING_DAYS[second] if second < len(WORKING_DAYS) else None


def outcome(order, today):
    """Replays what has happened to an order, and judges it by the first thing that did."""
    events = [(order.shipped_at, "shipped"), (order.cancelled_at, order.cancelled_by)]
    # The sort is stable, so shipping comes first in a tie.
    history = sorted(((at, what) for at, what in events if at and at.date() <= today), key=lambda event: event[0])
    if any(what == "seller" for _, what in history):
        return "seller_cancelled"
    day, what = (history[0][0].date(), history[0][1]) if history else (today, "nothing")
    if day > due(order.placed_at):
        return "late"
    return {"shipped": "on_time", "buyer": "buyer_cancelled", "nothing": "pending"}[what]


def old_rating(orders, today):
    """The old percentage and badge. As in Python, a half is rounded to the even side."""
    first_day = today - 89 * ONE_DAY
    counts = Counter(outcome(order, today) for order in orders if first_day <= order.placed_at.date() <= today)
    due_to_ship = counts["on_time"] + counts["late"]
    prompt = round(Fraction(100 * counts["on_time"], due_to_ship or 1))
    cancelled = round(Fraction(100 * counts["seller_cancelled"], due_to_ship + counts["seller_cancelled"] or 1))
    score = max(prompt - 2 * cancelled, 0)
    return score, "gold" if score >= 95 else "silver" if score >= 90 else "bronze" if score >= 80 else None
