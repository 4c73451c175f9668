#!/usr/bin/env python3
"""Checks the built program, $PROGRAM, against a plain model, on a generated marketplace.

The model follows README.md, and shares no code with the program or the old module. It finds the
way to the next badge by adding one order at a time. The argument is the number of sellers on the
first day, and each of the others has a quarter as many.
"""

import csv
import os
import random
import re
import subprocess
import sys
from bisect import bisect_left
from collections import Counter, namedtuple
from concurrent.futures import ProcessPoolExecutor
from datetime import date, datetime, time, timedelta
from fractions import Fraction
from functools import cache

sys.dont_write_bytecode = True
import plain_rules

DAYS = [
    date(2027, 3, 16),  # a Tuesday, with a new year and a feast in the 90 days before it
    date(2026, 10, 29),  # Republic Day
    date(2027, 1, 9),  # a Saturday
    date(2027, 5, 18),  # in Kurban Bayramı
    date(2028, 2, 29),  # a leap day, and the first after Ramazan Bayramı
]
BARS = {"no badge": 0, "bronze": 80, "silver": 90, "gold": 95}
RANKS = list(BARS)
KINDS = {
    "on_time": "shipped on time",
    "late": "not shipped on time",
    "seller_cancelled": "cancelled by the seller",
    "exempt": "exempt, as the courier failed",
    "buyer_cancelled": "cancelled by the buyer",
    "pending": "not due yet",
    "expired": "90 or more days old",
    "future": "placed after this day",
}
CHECK_THE_YEAR = "Too old to count, but check the year it was placed"
COLUMNS = "order_id seller placed_at shipped_at cancelled_at cancelled_by courier_failed".split()

Order = namedtuple("Order", "placed_at shipped_at cancelled_at cancelled_by", defaults=[None] * 3)
Row = namedtuple("Row", "id order courier_failed")
# A seller's line of compare's table, after the name.
Cells = namedtuple("Cells", "old_score old_badge points score badge change way_up")
ForecastRow = namedtuple("ForecastRow", "points badge")
rng = random.Random()


def event_after(placed, hours):
    """One in five is at the very last moment of its day, which the file gives as a bare date."""
    at = placed + timedelta(hours=rng.randrange(hours))
    return datetime.combine(at.date(), time.max) if rng.random() < 0.2 else at


def written(event):
    return event.date() if event and event.time() == time.max else event


def random_row(id, fault_rate, today):
    placed = datetime.combine(today, time(9)) - timedelta(minutes=rng.randrange(-2 * 1440, 95 * 1440))
    if rng.random() >= fault_rate:
        return Row(id, Order(placed, event_after(placed, 24)), rng.random() < 0.05)
    shipped, cancelled = (rng.choice([None, event_after(placed, 200)]) for _ in range(2))
    party = cancelled and rng.choice(["buyer", "seller"])
    return Row(id, Order(placed, shipped, cancelled, party), rng.random() < 0.3)


def good_row(id, today):
    """An order that's placed and shipped today, at any time."""
    placed, shipped = sorted(datetime.combine(today, time(rng.randrange(24), rng.randrange(60))) for _ in range(2))
    return Row(id, Order(placed, rng.choice([shipped, datetime.combine(today, time.max)])), rng.random() < 0.05)


def unshipped_row(id, today):
    """An order of today or yesterday, so it isn't due yet."""
    placed = datetime.combine(today - timedelta(rng.randrange(2)), time(rng.randrange(24)))
    return Row(id, Order(placed), rng.random() < 0.3)


def year_old_row(id, today):
    """Its events are about 365 days after its placing, and on either side of the last 90 days or within them."""
    row = random_row(id, 0.5, today + timedelta(rng.choice([0, 20, -20])))
    return row._replace(order=row.order._replace(placed_at=row.order.placed_at - timedelta(rng.randint(362, 366))))


def random_seller(today):
    fault_rate = rng.choice([0, 0.03, 0.1, 0.3, 1])
    rows = [random_row(f"S-{n}", fault_rate, today) for n in range(rng.randint(1, rng.choice([10, 60, 400])))]
    return rows + [year_old_row(f"Y-{n}", today) for n in range(rng.choice([0, 0, 1, 12]))]


def age(row, today):
    return (today - row.order.placed_at.date()).days


def event_days(row):
    return [at.date() for at in (row.order.shipped_at, row.order.cancelled_at) if at]


def is_passed_over(row, today):
    return 0 <= age(row, today) <= 89 and any(day > today for day in event_days(row))


def has_doubtful_year(row, today):
    placed = row.order.placed_at.date()
    return any(0 <= (today - day).days <= 89 and (day - placed).days >= 365 for day in event_days(row))


def weight(days_old):
    return 3 - days_old // 30 if 0 <= days_old < 90 else 0


def points(row, today):
    """What an order earns and loses."""
    outcome = plain_rules.outcome(row.order, today)
    cost = 0 if row.courier_failed else {"late": 1, "seller_cancelled": 2}.get(outcome, 0)
    worth = weight(age(row, today))
    return worth * (outcome == "on_time"), worth * cost


def loss(row, today):
    _, lost = points(row, today)
    return lost


def fraction(rows, today):
    earned, lost = map(sum, zip((0, 0), *(points(row, today) for row in rows)))
    return earned, earned + lost + 6


@cache
def badge(earned, total):
    return [name for name, bar in BARS.items() if Fraction(earned, total) >= Fraction(bar, 100)][-1]


def goal(earned, total):
    """The next badge, and how many good orders earn it."""
    count = 1
    while (better := badge(earned + 3 * count, total + 3 * count)) == badge(earned, total):
        count += 1
    return better, count


def percentage(earned, total):
    return "%d.%d%%" % divmod(1000 * earned // total, 10)


def counted(count, noun):
    return f"{count:,} {noun}{'s' * (count != 1)}"


def listed(ids, max_ids):
    if max_ids is None or len(ids) <= max_ids:
        return ", ".join(ids)
    return f"{', '.join(ids[:max_ids])} and {len(ids) - max_ids:,} more"


def expected_cells(rows, today):
    old_score, old_badge = plain_rules.old_rating([row.order for row in rows], today)
    old_badge = old_badge or "no badge"
    earned, total = fraction(rows, today)
    now = badge(earned, total)
    change = "same" if now == old_badge else "up" if BARS[now] > BARS[old_badge] else "down"
    way_up = "-"
    if now != "gold":
        better, count = goal(earned, total)
        way_up = f"{better} in {counted(count, 'good order')}"
    return Cells(f"{old_score}%", old_badge, f"{earned}/{total}", percentage(earned, total), now, change, way_up)


def kind(row, today):
    """The line of a letter's first table that an order is counted on."""
    if not 0 <= age(row, today) < 90:
        return KINDS["future" if age(row, today) < 0 else "expired"]
    outcome = plain_rules.outcome(row.order, today)
    return KINDS["exempt" if row.courier_failed and outcome in ("late", "seller_cancelled") else outcome]


def date_warnings(rows, today):
    if passed_over := sorted(row.id for row in rows if is_passed_over(row, today)):
        yield f"Passed over, as it's dated after this day: the shipping or cancelling of {', '.join(passed_over)}."
    if doubtful := sorted(row.id for row in rows if has_doubtful_year(row, today)):
        yield f"{CHECK_THE_YEAR}: {', '.join(doubtful)}."


def expected_letter(rows, today, max_ids=None):
    """The lines below the heading that aren't empty, with two spaces between a table's cells."""
    cells = expected_cells(rows, today)
    earned, total = fraction(rows, today)
    yield f"You have {cells.badge}, with a score of {cells.points} ({cells.score})."
    yield f"The old system gives you {cells.old_badge}, with {cells.old_score}."

    yield "  Orders  Earned  Possible"
    for title in KINDS.values():
        if parts := [points(row, today) for row in rows if kind(row, today) == title]:
            yield f"{title}  {len(parts)}  {sum(gain for gain, _ in parts)}  {sum(map(sum, parts))}"
    yield "caution, the same for everyone  0  6"
    yield f"your score  {earned}  {total}"

    faults = [row for row in rows if loss(row, today)]
    faults.sort(key=lambda row: (-loss(row, today), age(row, today), row.id))
    yield "Held back by  Why  Was due  Days old  Points lost" if faults else "No order held you back."
    for row in faults:
        due = plain_rules.due(row.order.placed_at)
        yield f"{row.id}  {kind(row, today)}  {due}  {age(row, today)}  {loss(row, today)}"
    if faults and cells.badge != "gold":
        yield what_stood_in_the_way(earned, total, [(loss(row, today), weight(age(row, today))) for row in faults])
    if exempt := sorted(row.id for row in rows if kind(row, today) == KINDS["exempt"]):
        yield f"Not held against you, as the courier failed: {listed(exempt, max_ids)}."
    yield from date_warnings(rows, today)

    if cells.badge == "gold":
        yield "There's no higher badge."
    else:
        better, count = goal(earned, total)
        yield f"{counted(count, 'more good order')} today would earn {better}, which takes {BARS[better]}%."


def what_stood_in_the_way(earned, total, faults):
    """Ships one fault at a time, until the badge changes. Each is what it lost, and its weight."""
    better, _ = goal(earned, total)
    for count in range(1, len(faults) + 1):
        lost, gained = map(sum, zip(*faults[:count]))
        if badge(earned + gained, total + gained - lost) != badge(earned, total):
            which = "order" if count == 1 else f"{count} orders"
            return f"Had the first {which} listed been shipped on time, you would have reached {better}."
    return f"Even with no faults, you would have too few recent orders for {better}."


def new_orders(pace, day):
    """How many are placed on the day that's this many after today."""
    return day * pace // 30 - (day - 1) * pace // 30


def as_supposed(rows, today):
    """The orders placed so far, with nothing from after today, and shipped on their last day if they aren't due yet."""
    for row in rows:
        placed, shipped, cancelled, party = row.order
        shipped, cancelled = (at if at and at.date() <= today else None for at in (shipped, cancelled))
        if age(row, today) < 0:
            continue
        if plain_rules.outcome(row.order, today) == "pending":
            shipped = datetime.combine(plain_rules.due(placed), time.max)
        yield row._replace(order=Order(placed, shipped, cancelled, cancelled and party))


def own_pace(rows, today):
    outcomes = [plain_rules.outcome(row.order, today) for row in rows if 0 <= age(row, today) <= 29]
    return outcomes.count("on_time") + outcomes.count("pending")


def expected_forecast(rows, today, days, pace, max_ids=None):
    """The lines below the heading that aren't empty, with two spaces between a table's cells."""
    supposed = list(as_supposed(rows, today))
    aged = [fraction(supposed if day else rows, today + timedelta(day)) for day in range(days + 1)]

    def on(day, pace):
        gain = sum(new_orders(pace, placed) * weight(day - placed) for placed in range(1, day + 1))
        earned, total = aged[day]
        return earned + gain, total + gain

    def least_pace(wanted, on_days):
        def is_enough(pace):
            return all(BARS[badge(*on(day, pace))] >= BARS[wanted] for day in on_days)

        return f"{counted(bisect_left(range(10**7), True, key=is_enough), 'good order')} per 30 days"

    pace = own_pace(rows, today) if pace is None else pace
    yield f"At {counted(pace, 'good order')} per 30 days, with no new faults:"
    yield "Day  Points  Score  Badge"
    for day in range(days + 1):
        earned, total = on(day, pace)
        if day in (0, days) or badge(earned, total) != badge(*on(day - 1, pace)):
            yield f"{today + timedelta(day)}  {earned}/{total}  {percentage(earned, total)}  {badge(earned, total)}"

    waiting = [row for row in rows if kind(row, today) == KINDS["pending"]]
    for due in sorted({plain_rules.due(row.order.placed_at) for row in waiting}):
        ids = sorted(row.id for row in waiting if plain_rules.due(row.order.placed_at) == due)
        yield f"Ship by {due}: {listed(ids, max_ids)}."
    if waiting:
        earned, total = aged[0]
        lost = sum(weight(age(row, today)) for row in waiting if not row.courier_failed)
        yield f"With all of that late, you would have {badge(earned, total + lost)} today."
    if later := sum(age(row, today) < 0 for row in rows):
        yield f"Left out: {counted(later, 'order')} placed after this day."
    yield from date_warnings(rows, today)

    now = badge(*aged[0])
    if now != "no badge":
        yield f"Keeping {now} on every day takes {least_pace(now, range(days + 1))}."
    if now == "gold":
        yield "There's no higher badge."
    else:
        better = RANKS[RANKS.index(now) + 1]
        yield f"Having {better} on {today + timedelta(days)} takes {least_pace(better, [days])}."


def run(command, sellers, today, **options):
    """What the command prints for these sellers' orders, shuffled. An option that's None is left out."""
    lines = [
        [id, name, placed_at, written(shipped_at), written(cancelled_at), cancelled_by, courier_failed]
        for name, rows in sellers.items()
        for id, (placed_at, shipped_at, cancelled_at, cancelled_by), courier_failed in rows
    ]
    rng.shuffle(lines)
    path = f"orders-{os.getpid()}.csv"
    with open(path, "w", newline="", encoding="utf-8") as file:
        csv.writer(file).writerows([COLUMNS, *lines])
    arguments = [os.environ["PROGRAM"], command, path, "--today", str(today)]
    for option, value in options.items():
        if value is not None:
            arguments += [f"--{option.replace('_', '-')}", str(value)]
    return subprocess.check_output(arguments, encoding="utf-8")


def compare(sellers, today):
    table = run("compare", sellers, today).split("\n\n")[0].splitlines()[1:]
    return {name: Cells(*cells) for name, *cells in (re.split("  +", line) for line in table)}


def lines_of(letter):
    """As the model gives them: none is empty, and a table's cells have two spaces between them."""
    return [re.sub("  +", "  ", line) for line in letter.splitlines() if line]


def letters(sellers, today, max_ids=None):
    """Each letter's seller and text, in the order that they're printed."""
    output = run("explain", sellers, today, max_ids=max_ids)
    parts = re.split(rf"^== (.*), on {today} ==$", output, flags=re.M)[1:]
    return list(zip(parts[::2], parts[1::2]))


def forecasts(sellers, today, days, pace=None, max_ids=None):
    """Each seller's lines, in the order that they're printed."""
    output = run("forecast", sellers, today, days=days, pace=pace, max_ids=max_ids)
    parts = re.split(rf"^== (.*), forecast on {today} ==$", output, flags=re.M)[1:]
    return {name: lines_of(letter) for name, letter in zip(parts[::2], parts[1::2])}


def table_of(forecast):
    """The points and the badge of each day that has a row."""
    rows = [line.split("  ") for line in forecast if line[0].isdigit()]
    return {date.fromisoformat(day): ForecastRow(shown, name) for day, shown, _, name in rows}


def check_comparison(sellers, table, today):
    assert list(table) == sorted(sellers, key=lambda name: (-Fraction(*fraction(sellers[name], today)), name))
    for name, rows in sellers.items():
        assert table[name] == expected_cells(rows, today), (name, table[name], expected_cells(rows, today))
    assert {cells.badge for cells in table.values()} == set(BARS), "the sample should reach every badge"


def check_summary(sellers, table, today):
    changes = Counter(cells.change for cells in table.values())
    later = sum(age(row, today) < 0 for rows in sellers.values() for row in rows)
    passed_over = sum(is_passed_over(row, today) for rows in sellers.values() for row in rows)
    doubtful = sum(has_doubtful_year(row, today) for rows in sellers.values() for row in rows)
    assert run("compare", sellers, today).split("\n\n")[1].splitlines() == [
        f"Badges on {today}: {changes['up']} up, {changes['down']} down, {changes['same']} same.",
        f"Left out: {counted(later, 'order')} placed after that day.",
        f"Passed over: the shipping or cancelling of {counted(passed_over, 'order')}, dated after that day.",
        f"{CHECK_THE_YEAR}: {counted(doubtful, 'order')}.",
    ]


def check_letters(sellers, table, today, max_ids=None):
    told = letters(sellers, today, max_ids)
    assert [name for name, _ in told] == [name for name in table if name in sellers]
    for name, letter in told:
        expected = list(expected_letter(sellers[name], today, max_ids))
        assert lines_of(letter) == expected, "\n".join([letter, *expected])


def check_the_promise(sellers, table, today):
    """Adds the printed number of good orders to the file, and then one fewer."""
    goals = {name: re.match(r"(\w+) in ([\d,]+)", cells.way_up) for name, cells in table.items()}
    goals = {name: (goal[1], int(goal[2].replace(",", ""))) for name, goal in goals.items() if goal}
    for short_by in (0, 1):
        longer = {
            name: sellers[name] + [good_row(f"N-{n}", today) for n in range(count - short_by)]
            for name, (_, count) in goals.items()
        }
        after = compare(longer, today)
        for name, (promised, _) in goals.items():
            assert after[name].badge == RANKS[RANKS.index(promised) - short_by], (name, after[name])


def with_first_faults_shipped(rows, letter, count):
    ids = re.findall(r"^(S-\d+)  ", letter, flags=re.M)[:count]
    return [
        row._replace(order=Order(row.order.placed_at, row.order.placed_at)) if row.id in ids else row for row in rows
    ]


def check_what_stood_in_the_way(sellers, table, today):
    """Ships the printed number of faults on time in the file, and then one fewer, or all if none would do."""
    enough, too_few = {}, {}
    for name, letter in letters(sellers, today):
        if told := re.search(r"Had the first (\d*) ?orders? listed .* reached (\w+)", letter):
            count = int(told[1] or 1)
            assert RANKS.index(told[2]) == RANKS.index(table[name].badge) + 1, letter
            enough[name] = with_first_faults_shipped(sellers[name], letter, count)
            too_few[name] = with_first_faults_shipped(sellers[name], letter, count - 1)
        elif "Even with no faults" in letter:
            too_few[name] = with_first_faults_shipped(sellers[name], letter, None)
    assert 0 < len(enough) < len(too_few), "the sample should have both kinds of letter"
    for name, cells in compare(enough, today).items():
        assert BARS[cells.badge] > BARS[table[name].badge], f"{name} is told of too few faults"
    for name, cells in compare(too_few, today).items():
        assert cells.badge == table[name].badge, f"{name} needed fewer faults shipped than the letter says"


def with_exempt_orders(sellers, today):
    placed = datetime.combine(today, time(9)) - timedelta(days=20)
    exempt = [Row("X-1", Order(placed), True), Row("X-2", Order(placed, None, placed, "seller"), True)]
    return {name: rows + exempt * rng.randrange(2) for name, rows in sellers.items()}


def check_exempt_orders(sellers, table, today):
    after = compare(with_exempt_orders(sellers, today), today)
    for name, cells in table.items():
        for column in ("points", "score", "badge", "way_up"):
            assert getattr(after[name], column) == getattr(cells, column), (name, column)


def with_faultless_orders(sellers, today):
    """Adds an order of any age that's prompt, withdrawn in time or not due yet."""

    def faultless():
        row = random_row("F-1", rng.choice([0, 1]), today)
        is_fault = plain_rules.outcome(row.order, today) in ("late", "seller_cancelled")
        return faultless() if is_fault else row

    return {name: rows + [faultless()] for name, rows in sellers.items()}


def check_faultless_orders(sellers, table, today):
    after = compare(with_faultless_orders(sellers, today), today)
    for name, cells in table.items():
        assert Fraction(after[name].points) >= Fraction(cells.points), name


def check_mistyped_years(sellers, today):
    """Moves one event of an order to 2072. If that changes its points, the letter has to name the order."""
    rows = {name: rng.choice(own) for name, own in sellers.items()}
    mistyped = {}
    for name, row in rows.items():
        if events := [event for event in ("shipped_at", "cancelled_at") if getattr(row.order, event)]:
            event = rng.choice(events)
            at = getattr(row.order, event).replace(year=2072)
            mistyped[name] = [row._replace(order=row.order._replace(**{event: at}))]
    harmed = [name for name, [row] in mistyped.items() if points(row, today) != points(rows[name], today)]
    assert harmed, "the sample should have a mistake that matters"
    told = dict(letters(mistyped, today))
    for name in harmed:
        assert f"the shipping or cancelling of {rows[name].id}.\n" in told[name], told[name]


def check_earlier_years(sellers, today):
    """Moves a placing back by years. If the order counted, and was shipped or cancelled, every report says so."""
    mistyped = {}
    for name, rows in sellers.items():
        counted_rows = [row for row in rows if points(row, today) != (0, 0)]
        if rows := [row for row in counted_rows if any(day <= today for day in event_days(row))]:
            row = rng.choice(rows)
            placed = row.order.placed_at
            placed = placed.replace(year=placed.year - (4 if f"{placed:%m-%d}" == "02-29" else rng.choice([1, 1, 10])))
            mistyped[name] = [row._replace(order=row.order._replace(placed_at=placed))]
    assert mistyped, "the sample should have a mistake that matters"
    told, forecast = dict(letters(mistyped, today)), forecasts(mistyped, today, 1)
    for name, [row] in mistyped.items():
        warning = f"{CHECK_THE_YEAR}: {row.id}."
        assert warning in told[name].splitlines() and warning in forecast[name], f"{name} isn't told of {row.id}"
    assert run("compare", mistyped, today).endswith(f"{CHECK_THE_YEAR}: {counted(len(mistyped), 'order')}.\n")


def check_forecasts(sellers, table, today, days, pace, max_ids=None):
    told = forecasts(sellers, today, days, pace, max_ids)
    assert list(told) == [name for name in table if name in sellers]
    for name, lines in told.items():
        expected = list(expected_forecast(sellers[name], today, days, pace, max_ids))
        assert lines == expected, "\n".join([*lines, "", *expected])


def check_forecasts_with_added_orders(sellers, today):
    days = rng.randint(1, 90)
    before = forecasts(sellers, today, days)
    assert forecasts(with_exempt_orders(sellers, today), today, days) == before
    for name, lines in forecasts(with_faultless_orders(sellers, today), today, days).items():
        earlier, later = table_of(before[name]), table_of(lines)
        for day in earlier.keys() & later.keys():
            assert Fraction(later[day].points) >= Fraction(earlier[day].points), name


def check_the_forecast_comes_true(sellers, today, days):
    """Writes what's supposed into the file, and runs explain on each later day."""
    tables = {name: table_of(lines) for name, lines in forecasts(sellers, today, days).items()}
    future = {name: list(as_supposed(rows, today)) for name, rows in sellers.items()}
    for ahead in range(1, days + 1):
        day = today + timedelta(ahead)
        for name, rows in sellers.items():
            future[name] += [good_row(f"N-{ahead}-{n}", day) for n in range(new_orders(own_pace(rows, today), ahead))]
        for name, letter in letters(future, day):
            has, shown = re.search(r"You have (.*), with a score of (\S+)", letter).groups()
            latest = max(row for row in tables[name] if row <= day)
            assert has == tables[name][latest].badge, (name, day)
            assert latest < day or shown == tables[name][day].points, (name, day)


def check_shipping_by_the_printed_days(sellers, today):
    """Ships each order on the day that its letter gives, or at any time before, and scores each day."""
    days = 7
    sellers = {name: rows + [unshipped_row(f"W-{n}", today) for n in range(3)] for name, rows in sellers.items()}
    future = {}
    for name, lines in forecasts(sellers, today, 1, 0).items():
        deadlines = re.findall(r"^Ship by (\S+): (.*)\.$", "\n".join(lines), flags=re.M)
        due = {id: date.fromisoformat(day) for day, ids in deadlines for id in ids.split(", ")}
        future[name] = []
        for row in as_supposed(sellers[name], today):
            if row.id in due:
                day = rng.choice([due[row.id], rng.choice(plain_rules.days(today, due[row.id]))])
                row = row._replace(order=Order(row.order.placed_at, datetime.combine(day, time.max)))
            future[name].append(row)
    for ahead in range(1, days + 1):
        day = today + timedelta(ahead)
        scored = compare(future, day)
        for name, lines in forecasts(sellers, today, ahead, 0).items():
            assert Fraction(scored[name].points) >= Fraction(table_of(lines)[day].points), f"{name} is below it on {day}"


def check_shortening_loses_nothing_else(sellers, today):
    """Sets each line beside the whole one. Only ids may be missing, and never those that are passed over."""
    for command, start in [("explain", "Not held against you"), ("forecast", "Ship by")]:
        whole = run(command, sellers, today).splitlines()
        short = run(command, sellers, today, max_ids=1).splitlines()
        changed = [(before, after) for before, after in zip(whole, short, strict=True) if before != after]
        assert changed, "the sample should have a line to shorten"
        assert any(line.startswith("Passed over") and line.count("S-") > 1 for line in whole), "and one to leave whole"
        for before, after in changed:
            kept, left = re.fullmatch(r"(.*) and ([\d,]+) more\.", after).groups()
            assert before.startswith(start) and before.startswith(f"{kept}, "), (before, after)
            assert kept.count("S-") + int(left.replace(",", "")) == before.count("S-"), (before, after)


def first(count, sellers):
    return dict(list(sellers.items())[:count])


def check_day(today, count):
    print(f"checking {today}", flush=True)
    rng.seed(str(today))
    sellers = {f'Şen, "{n}"': random_seller(today) for n in range(count)}
    table = compare(sellers, today)
    check_comparison(sellers, table, today)
    check_summary(sellers, table, today)
    check_letters(sellers, table, today)
    check_the_promise(sellers, table, today)
    check_what_stood_in_the_way(sellers, table, today)
    check_exempt_orders(sellers, table, today)
    check_faultless_orders(sellers, table, today)
    check_mistyped_years(sellers, today)
    check_earlier_years(sellers, today)

    # A forecast scores every day afresh, so these take fewer sellers.
    for days, pace in [(90, None), (rng.randint(1, 89), rng.choice([0, 7, 45, 1_000_000]))]:
        check_forecasts(first(25, sellers), table, today, days, pace)
    check_forecasts_with_added_orders(first(100, sellers), today)
    check_the_forecast_comes_true(first(12, sellers), today, 90 if today == DAYS[0] else 7)
    check_shipping_by_the_printed_days(first(12, sellers), today)

    max_ids = 1 + DAYS.index(today)
    check_letters(first(40, sellers), table, today, max_ids)
    check_forecasts(first(40, sellers), table, today, days=3, pace=None, max_ids=max_ids)
    check_shortening_loses_nothing_else(first(40, sellers), today)


def main():
    count = int(sys.argv[1]) if sys.argv[1:] else 400
    with ProcessPoolExecutor() as pool:
        list(pool.map(check_day, DAYS, [count if today == DAYS[0] else count // 4 for today in DAYS]))


if __name__ == "__main__":
    main()
