#!/usr/bin/env python3
"""Checks the built program against the model, and against the rules, on a generated marketplace.

The argument is the number of sellers on the first day, and each of the others has a quarter as many.
"""

import re
import sys
from collections import Counter
from concurrent.futures import ProcessPoolExecutor
from datetime import date, datetime, time, timedelta
from fractions import Fraction

sys.dont_write_bytecode = True
import model
import plain_rules
from model import BARS, CHECK_THE_YEAR, RANKS, Order, counted
from program import compare, forecasts, letters, lines_of, run, table_of
from samples import first, good_row, random_seller, rng, unshipped_row, with_exempt_orders, with_faultless_orders

DAYS = [
    date(2027, 3, 16),  # a Tuesday, with a new year and a feast in the 90 days before it
    date(2026, 10, 29),  # Republic Day
    date(2027, 1, 9),  # a Saturday
    date(2027, 5, 18),  # in Kurban Bayramı
    date(2028, 2, 29),  # a leap day, and the first after Ramazan Bayramı
]


def check_comparison(sellers, table, today):
    assert list(table) == sorted(sellers, key=lambda name: (-Fraction(*model.fraction(sellers[name], today)), name))
    for name, rows in sellers.items():
        assert table[name] == model.expected_cells(rows, today), (name, table[name], model.expected_cells(rows, today))
    assert {cells.badge for cells in table.values()} == set(BARS), "the sample should reach every badge"


def check_summary(sellers, table, today):
    changes = Counter(cells.change for cells in table.values())
    later = sum(model.age(row, today) < 0 for rows in sellers.values() for row in rows)
    passed_over = sum(model.is_passed_over(row, today) for rows in sellers.values() for row in rows)
    doubtful = sum(model.has_doubtful_year(row, today) for rows in sellers.values() for row in rows)
    assert run("compare", sellers, today).split("\n\n")[1].splitlines() == [
        f"Badges on {today}: {changes['up']} up, {changes['down']} down, {changes['same']} same.",
        f"Left out: {counted(later, 'order')} placed after that day.",
        f"Passed over: the shipping or cancelling of {counted(passed_over, 'order')}, dated after that day.",
        f"{CHECK_THE_YEAR}: {counted(doubtful, 'order')}.",
    ]


def check_letters(sellers, table, today, max_ids=None):
    told = letters(sellers, today, max_ids)
    assert [name for name, _ in told] == [name for name in table if name in sellers]
    for name, letter in told:
        expected = list(model.expected_letter(sellers[name], today, max_ids))
        assert lines_of(letter) == expected, "\n".join([letter, *expected])


def check_the_promise(sellers, table, today):
    """Adds the printed number of good orders to the file, and then one fewer."""
    goals = {name: re.match(r"(\w+) in ([\d,]+)", cells.way_up) for name, cells in table.items()}
    goals = {name: (goal[1], int(goal[2].replace(",", ""))) for name, goal in goals.items() if goal}
    for short_by in (0, 1):
        longer = {
            name: sellers[name] + [good_row(f"N-{n}", today) for n in range(count - short_by)]
            for name, (_, count) in goals.items()
        }
        after = compare(longer, today)
        for name, (promised, _) in goals.items():
            assert after[name].badge == RANKS[RANKS.index(promised) - short_by], (name, after[name])


def with_first_faults_shipped(rows, letter, count):
    ids = re.findall(r"^(S-\d+)  ", letter, flags=re.M)[:count]
    return [
        row._replace(order=Order(row.order.placed_at, row.order.placed_at)) if row.id in ids else row for row in rows
    ]


def check_what_stood_in_the_way(sellers, table, today):
    """Ships the printed number of faults on time in the file, and then one fewer, or all if none would do."""
    enough, too_few = {}, {}
    for name, letter in letters(sellers, today):
        if told := re.search(r"Had the first (\d*) ?orders? listed .* reached (\w+)", letter):
            count = int(told[1] or 1)
            assert RANKS.index(told[2]) == RANKS.index(table[name].badge) + 1, letter
            enough[name] = with_first_faults_shipped(sellers[name], letter, count)
            too_few[name] = with_first_faults_shipped(sellers[name], letter, count - 1)
        elif "Even with no faults" in letter:
            too_few[name] = with_first_faults_shipped(sellers[name], letter, None)
    assert 0 < len(enough) < len(too_few), "the sample should have both kinds of letter"
    for name, cells in compare(enough, today).items():
        assert BARS[cells.badge] > BARS[table[name].badge], f"{name} is told of too few faults"
    for name, cells in compare(too_few, today).items():
        assert cells.badge == table[name].badge, f"{name} needed fewer faults shipped than the letter says"


def check_exempt_orders(sellers, table, today):
    after = compare(with_exempt_orders(sellers, today), today)
    for name, cells in table.items():
        for column in ("points", "score", "badge", "way_up"):
            assert getattr(after[name], column) == getattr(cells, column), (name, column)


def check_faultless_orders(sellers, table, today):
    after = compare(with_faultless_orders(sellers, today), today)
    for name, cells in table.items():
        assert Fraction(after[name].points) >= Fraction(cells.points), name


def check_mistyped_years(sellers, today):
    """Moves one event of an order to 2072. If that changes its points, the letter has to name the order."""
    rows = {name: rng.choice(own) for name, own in sellers.items()}
    mistyped = {}
    for name, row in rows.items():
        if events := [event for event in ("shipped_at", "cancelled_at") if getattr(row.order, event)]:
            event = rng.choice(events)
            at = getattr(row.order, event).replace(year=2072)
            mistyped[name] = [row._replace(order=row.order._replace(**{event: at}))]
    harmed = [name for name, [row] in mistyped.items() if model.points(row, today) != model.points(rows[name], today)]
    assert harmed, "the sample should have a mistake that matters"
    told = dict(letters(mistyped, today))
    for name in harmed:
        assert f"the shipping or cancelling of {rows[name].id}.\n" in told[name], told[name]


def check_earlier_years(sellers, today):
    """Moves a placing back by years. If the order counted, and was shipped or cancelled, every report says so."""
    mistyped = {}
    for name, rows in sellers.items():
        counted_rows = [row for row in rows if model.points(row, today) != (0, 0)]
        if rows := [row for row in counted_rows if any(day <= today for day in model.event_days(row))]:
            row = rng.choice(rows)
            placed = row.order.placed_at
            placed = placed.replace(year=placed.year - (4 if f"{placed:%m-%d}" == "02-29" else rng.choice([1, 1, 10])))
            mistyped[name] = [row._replace(order=row.order._replace(placed_at=placed))]
    assert mistyped, "the sample should have a mistake that matters"
    told, forecast = dict(letters(mistyped, today)), forecasts(mistyped, today, 1)
    for name, [row] in mistyped.items():
        warning = f"{CHECK_THE_YEAR}: {row.id}."
        assert warning in told[name].splitlines() and warning in forecast[name], f"{name} isn't told of {row.id}"
    assert run("compare", mistyped, today).endswith(f"{CHECK_THE_YEAR}: {counted(len(mistyped), 'order')}.\n")


def check_forecasts(sellers, table, today, days, pace, max_ids=None):
    told = forecasts(sellers, today, days, pace, max_ids)
    assert list(told) == [name for name in table if name in sellers]
    for name, lines in told.items():
        expected = list(model.expected_forecast(sellers[name], today, days, pace, max_ids))
        assert lines == expected, "\n".join([*lines, "", *expected])


def check_forecasts_with_added_orders(sellers, today):
    days = rng.randint(1, 90)
    before = forecasts(sellers, today, days)
    assert forecasts(with_exempt_orders(sellers, today), today, days) == before
    for name, lines in forecasts(with_faultless_orders(sellers, today), today, days).items():
        earlier, later = table_of(before[name]), table_of(lines)
        for day in earlier.keys() & later.keys():
            assert Fraction(later[day].points) >= Fraction(earlier[day].points), name


def check_the_forecast_comes_true(sellers, today, days):
    """Writes what's supposed into the file, and runs explain on each later day."""
    tables = {name: table_of(lines) for name, lines in forecasts(sellers, today, days).items()}
    future = {name: list(model.as_supposed(rows, today)) for name, rows in sellers.items()}
    for ahead in range(1, days + 1):
        day = today + timedelta(ahead)
        for name, rows in sellers.items():
            count = model.new_orders(model.own_pace(rows, today), ahead)
            future[name] += [good_row(f"N-{ahead}-{n}", day) for n in range(count)]
        for name, letter in letters(future, day):
            has, shown = re.search(r"You have (.*), with a score of (\S+)", letter).groups()
            latest = max(row for row in tables[name] if row <= day)
            assert has == tables[name][latest].badge, (name, day)
            assert latest < day or shown == tables[name][day].points, (name, day)


def check_shipping_by_the_printed_days(sellers, today):
    """Ships each order on the day that its letter gives, or at any time before, and scores each day."""
    days = 7
    sellers = {name: rows + [unshipped_row(f"W-{n}", today) for n in range(3)] for name, rows in sellers.items()}
    future = {}
    for name, lines in forecasts(sellers, today, 1, 0).items():
        deadlines = re.findall(r"^Ship by (\S+): (.*)\.$", "\n".join(lines), flags=re.M)
        due = {id: date.fromisoformat(day) for day, ids in deadlines for id in ids.split(", ")}
        future[name] = []
        for row in model.as_supposed(sellers[name], today):
            if row.id in due:
                day = rng.choice([due[row.id], rng.choice(plain_rules.days(today, due[row.id]))])
                row = row._replace(order=Order(row.order.placed_at, datetime.combine(day, time.max)))
            future[name].append(row)
    for ahead in range(1, days + 1):
        day = today + timedelta(ahead)
        scored = compare(future, day)
        for name, lines in forecasts(sellers, today, ahead, 0).items():
            forecast = table_of(lines)[day]
            assert Fraction(scored[name].points) >= Fraction(forecast.points), f"{name} is below it on {day}"


def check_shortening_loses_nothing_else(sellers, today):
    """Sets each line beside the whole one. Only ids may be missing, and never those that are passed over."""
    for command, start in [("explain", "Not held against you"), ("forecast", "Ship by")]:
        whole = run(command, sellers, today).splitlines()
        short = run(command, sellers, today, max_ids=1).splitlines()
        changed = [(before, after) for before, after in zip(whole, short, strict=True) if before != after]
        assert changed, "the sample should have a line to shorten"
        assert any(line.startswith("Passed over") and line.count("S-") > 1 for line in whole), "and one to leave whole"
        for before, after in changed:
            kept, left = re.fullmatch(r"(.*) and ([\d,]+) more\.", after).groups()
            assert before.startswith(start) and before.startswith(f"{kept}, "), (before, after)
            assert kept.count("S-") + int(left.replace(",", "")) == before.count("S-"), (before, after)


def check_day(today, count):
    print(f"checking {today}", flush=True)
    rng.seed(str(today))
    sellers = {f'Şen, "{n}"': random_seller(today) for n in range(count)}
    table = compare(sellers, today)
    check_comparison(sellers, table, today)
    check_summary(sellers, table, today)
    check_letters(sellers, table, today)
    check_the_promise(sellers, table, today)
    check_what_stood_in_the_way(sellers, table, today)
    check_exempt_orders(sellers, table, today)
    check_faultless_orders(sellers, table, today)
    check_mistyped_years(sellers, today)
    check_earlier_years(sellers, today)

    # A forecast scores every day afresh, so these take fewer sellers.
    for days, pace in [(90, None), (rng.randint(1, 89), rng.choice([0, 7, 45, 1_000_000]))]:
        check_forecasts(first(25, sellers), table, today, days, pace)
    check_forecasts_with_added_orders(first(100, sellers), today)
    check_the_forecast_comes_true(first(12, sellers), today, 90 if today == DAYS[0] else 7)
    check_shipping_by_the_printed_days(first(12, sellers), today)

    max_ids = 1 + DAYS.index(today)
    check_letters(first(40, sellers), table, today, max_ids)
    check_forecasts(first(40, sellers), table, today, days=3, pace=None, max_ids=max_ids)
    check_shortening_loses_nothing_else(first(40, sellers), today)


def main():
    count = int(sys.argv[1]) if sys.argv[1:] else 400
    with ProcessPoolExecutor() as pool:
        list(pool.map(check_day, DAYS, [count if today == DAYS[0] else count // 4 for today in DAYS]))


if __name__ == "__main__":
    main()
