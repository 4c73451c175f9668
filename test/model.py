"""A plain model of the three reports, which check_reports.py compares the program with.

It follows README.md and NOTES.md, and shares no code with the program or the old module. It finds
the way to the next badge by adding one order at a time.
"""

from bisect import bisect_left
from collections import namedtuple
from datetime import datetime, time, timedelta
from fractions import Fraction
from functools import cache

import plain_rules

BARS = {"no badge": 0, "bronze": 80, "silver": 90, "gold": 95}
RANKS = list(BARS)
KINDS = {
    "on_time": "shipped on time",
    "late": "not shipped on time",
    "seller_cancelled": "cancelled by the seller",
    "exempt": "exempt, as the courier failed",
    "buyer_cancelled": "cancelled by the buyer",
    "pending": "not due yet",
    "expired": "90 or more days old",
    "future": "placed after this day",
}
CHECK_THE_YEAR = "Too old to count, but check the year it was placed"

Order = namedtuple("Order", "placed_at shipped_at cancelled_at cancelled_by", defaults=[None] * 3)
Row = namedtuple("Row", "id order courier_failed")
# A seller's line of compare's table, after the name.
Cells = namedtuple("Cells", "old_score old_badge points score badge change way_up")


def age(row, today):
    return (today - row.order.placed_at.date()).days


def event_days(row):
    return [at.date() for at in (row.order.shipped_at, row.order.cancelled_at) if at]


def is_passed_over(row, today):
    return 0 <= age(row, today) <= 89 and any(day > today for day in event_days(row))


def has_doubtful_year(row, today):
    placed = row.order.placed_at.date()
    return any(0 <= (today - day).days <= 89 and (day - placed).days >= 365 for day in event_days(row))


def weight(days_old):
    return 3 - days_old // 30 if 0 <= days_old < 90 else 0


def points(row, today):
    """What an order earns and loses."""
    outcome = plain_rules.outcome(row.order, today)
    cost = 0 if row.courier_failed else {"late": 1, "seller_cancelled": 2}.get(outcome, 0)
    worth = weight(age(row, today))
    return worth * (outcome == "on_time"), worth * cost


def loss(row, today):
    _, lost = points(row, today)
    return lost


def fraction(rows, today):
    earned, lost = map(sum, zip((0, 0), *(points(row, today) for row in rows)))
    return earned, earned + lost + 6


@cache
def badge(earned, total):
    return [name for name, bar in BARS.items() if Fraction(earned, total) >= Fraction(bar, 100)][-1]


def goal(earned, total):
    """The next badge, and how many good orders earn it."""
    count = 1
    while (better := badge(earned + 3 * count, total + 3 * count)) == badge(earned, total):
        count += 1
    return better, count


def percentage(earned, total):
    return "%d.%d%%" % divmod(1000 * earned // total, 10)


def counted(count, noun):
    return f"{count:,} {noun}{'s' * (count != 1)}"


def listed(ids, max_ids):
    if max_ids is None or len(ids) <= max_ids:
        return ", ".join(ids)
    return f"{', '.join(ids[:max_ids])} and {len(ids) - max_ids:,} more"


def expected_cells(rows, today):
    old_score, old_badge = plain_rules.old_rating([row.order for row in rows], today)
    old_badge = old_badge or "no badge"
    earned, total = fraction(rows, today)
    now = badge(earned, total)
    change = "same" if now == old_badge else "up" if BARS[now] > BARS[old_badge] else "down"
    way_up = "-"
    if now != "gold":
        better, count = goal(earned, total)
        way_up = f"{better} in {counted(count, 'good order')}"
    return Cells(f"{old_score}%", old_badge, f"{earned}/{total}", percentage(earned, total), now, change, way_up)


def kind(row, today):
    """The line of a letter's first table that an order is counted on."""
    if not 0 <= age(row, today) < 90:
        return KINDS["future" if age(row, today) < 0 else "expired"]
    outcome = plain_rules.outcome(row.order, today)
    return KINDS["exempt" if row.courier_failed and outcome in ("late", "seller_cancelled") else outcome]


def date_warnings(rows, today):
    if passed_over := sorted(row.id for row in rows if is_passed_over(row, today)):
        yield f"Passed over, as it's dated after this day: the shipping or cancelling of {', '.join(passed_over)}."
    if doubtful := sorted(row.id for row in rows if has_doubtful_year(row, today)):
        yield f"{CHECK_THE_YEAR}: {', '.join(doubtful)}."


def expected_letter(rows, today, max_ids=None):
    """The lines below the heading that aren't empty, with two spaces between a table's cells."""
    cells = expected_cells(rows, today)
    earned, total = fraction(rows, today)
    yield f"You have {cells.badge}, with a score of {cells.points} ({cells.score})."
    yield f"The old system gives you {cells.old_badge}, with {cells.old_score}."

    yield "  Orders  Earned  Possible"
    for title in KINDS.values():
        if parts := [points(row, today) for row in rows if kind(row, today) == title]:
            yield f"{title}  {len(parts)}  {sum(gain for gain, _ in parts)}  {sum(map(sum, parts))}"
    yield "caution, the same for everyone  0  6"
    yield f"your score  {earned}  {total}"

    faults = [row for row in rows if loss(row, today)]
    faults.sort(key=lambda row: (-loss(row, today), age(row, today), row.id))
    yield "Held back by  Why  Was due  Days old  Points lost" if faults else "No order held you back."
    for row in faults:
        due = plain_rules.due(row.order.placed_at)
        yield f"{row.id}  {kind(row, today)}  {due}  {age(row, today)}  {loss(row, today)}"
    if faults and cells.badge != "gold":
        yield what_stood_in_the_way(earned, total, [(loss(row, today), weight(age(row, today))) for row in faults])
    if exempt := sorted(row.id for row in rows if kind(row, today) == KINDS["exempt"]):
        yield f"Not held against you, as the courier failed: {listed(exempt, max_ids)}."
    yield from date_warnings(rows, today)

    if cells.badge == "gold":
        yield "There's no higher badge."
    else:
        better, count = goal(earned, total)
        yield f"{counted(count, 'more good order')} today would earn {better}, which takes {BARS[better]}%."


def what_stood_in_the_way(earned, total, faults):
    """Ships one fault at a time, until the badge changes. Each is what it lost, and its weight."""
    better, _ = goal(earned, total)
    for count in range(1, len(faults) + 1):
        lost, gained = map(sum, zip(*faults[:count]))
        if badge(earned + gained, total + gained - lost) != badge(earned, total):
            which = "order" if count == 1 else f"{count} orders"
            return f"Had the first {which} listed been shipped on time, you would have reached {better}."
    return f"Even with no faults, you would have too few recent orders for {better}."


def new_orders(pace, day):
    """How many are placed on the day that's this many after today."""
    return day * pace // 30 - (day - 1) * pace // 30


def as_supposed(rows, today):
    """The orders placed so far, with nothing from after today, and shipped on their last day if they aren't due yet."""
    for row in rows:
        placed, shipped, cancelled, party = row.order
        shipped, cancelled = (at if at and at.date() <= today else None for at in (shipped, cancelled))
        if age(row, today) < 0:
            continue
        if plain_rules.outcome(row.order, today) == "pending":
            shipped = datetime.combine(plain_rules.due(placed), time.max)
        yield row._replace(order=Order(placed, shipped, cancelled, cancelled and party))


def own_pace(rows, today):
    outcomes = [plain_rules.outcome(row.order, today) for row in rows if 0 <= age(row, today) <= 29]
    return outcomes.count("on_time") + outcomes.count("pending")


def expected_forecast(rows, today, days, pace, max_ids=None):
    """The lines below the heading that aren't empty, with two spaces between a table's cells."""
    supposed = list(as_supposed(rows, today))
    aged = [fraction(supposed if day else rows, today + timedelta(day)) for day in range(days + 1)]

    def on(day, pace):
        gain = sum(new_orders(pace, placed) * weight(day - placed) for placed in range(1, day + 1))
        earned, total = aged[day]
        return earned + gain, total + gain

    def least_pace(wanted, on_days):
        def is_enough(pace):
            return all(BARS[badge(*on(day, pace))] >= BARS[wanted] for day in on_days)

        return f"{counted(bisect_left(range(10**7), True, key=is_enough), 'good order')} per 30 days"

    pace = own_pace(rows, today) if pace is None else pace
    yield f"At {counted(pace, 'good order')} per 30 days, with no new faults:"
    yield "Day  Points  Score  Badge"
    for day in range(days + 1):
        earned, total = on(day, pace)
        if day in (0, days) or badge(earned, total) != badge(*on(day - 1, pace)):
            yield f"{today + timedelta(day)}  {earned}/{total}  {percentage(earned, total)}  {badge(earned, total)}"

    waiting = [row for row in rows if kind(row, today) == KINDS["pending"]]
    for due in sorted({plain_rules.due(row.order.placed_at) for row in waiting}):
        ids = sorted(row.id for row in waiting if plain_rules.due(row.order.placed_at) == due)
        yield f"Ship by {due}: {listed(ids, max_ids)}."
    if waiting:
        earned, total = aged[0]
        lost = sum(weight(age(row, today)) for row in waiting if not row.courier_failed)
        yield f"With all of that late, you would have {badge(earned, total + lost)} today."
    if later := sum(age(row, today) < 0 for row in rows):
        yield f"Left out: {counted(later, 'order')} placed after this day."
    yield from date_warnings(rows, today)

    now = badge(*aged[0])
    if now != "no badge":
        yield f"Keeping {now} on every day takes {least_pace(now, range(days + 1))}."
    if now == "gold":
        yield "There's no higher badge."
    else:
        better = RANKS[RANKS.index(now) + 1]
        yield f"Having {better} on {today + timedelta(days)} takes {least_pace(better, [days])}."
