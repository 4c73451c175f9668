#!/usr/bin/env python3
"""Pins what the older Python module does, apart from the command that calls it."""

import sys
import unittest
from datetime import date, datetime, time, timedelta
from itertools import product
from pathlib import Path

sys.dont_write_bytecode = True
sys.path.insert(0, str(Path(__file__).resolve().parent.parent / "legacy"))
import plain_rules
from seller_rating import FEASTS, Order, UnknownYear, classify, is_working_day, rate, ship_by

at = datetime.fromisoformat
TODAY = date(2026, 12, 18)


def order(shipped=None, cancelled=None, by=None, placed="2026-12-14 10:00"):
    """By default it's placed on a Monday morning, and so is due on Tuesday the 15th."""
    return Order(at(placed), shipped and at(shipped), cancelled and at(cancelled), by)


def hijri_date(year, month, day):
    """A day of the arithmetical Islamic calendar, which stays within a day of the one that Turkey keeps."""
    days_before = 354 * (year - 1) + (11 * year + 3) // 30 + 29 * (month - 1) + month // 2 + day - 1
    return date.fromordinal(date(622, 7, 19).toordinal() + days_before)


def feasts_by_the_moon(year):
    """Ramazan Bayramı begins on 1 Şevval, the 10th month, and Kurban Bayramı on 10 Zilhicce, the 12th."""
    first_days = [hijri_date(hijri_year, *day) for hijri_year in range(1400, 1500) for day in [(10, 1), (12, 10)]]
    return [day for day in first_days if day.year == year]


class Calendar(unittest.TestCase):
    def test_every_day_of_the_known_years(self):
        self.assertEqual(sorted(FEASTS), list(plain_rules.KNOWN_YEARS))
        working_days = set(filter(is_working_day, plain_rules.KNOWN_DAYS))
        self.assertEqual(working_days, set(plain_rules.WORKING_DAYS))

    def test_the_feasts_follow_the_moon(self):
        """This needs no list of dates, so it also catches a wrong one that was copied into both."""
        for year, listed in FEASTS.items():
            for first_day, estimate in zip(listed, feasts_by_the_moon(year), strict=True):
                self.assertLessEqual(abs((first_day - estimate).days), 1, first_day)


class Deadlines(unittest.TestCase):
    def test_every_day_on_both_sides_of_the_cutoff(self):
        for day in plain_rules.KNOWN_DAYS:
            for hour in [time(0), time(14, 59, 59, 999_000), time(15), time(23, 59, 59, 999_000)]:
                placed = datetime.combine(day, hour)
                if due := plain_rules.due(placed):
                    self.assertEqual(ship_by(placed), due, placed)
                else:
                    self.assertRaises(UnknownYear, ship_by, placed)

    def test_cutoff_weekends_and_holidays(self):
        for placed, due in [
            ("2026-12-14 14:59:59", "2026-12-15"),
            ("2026-12-14 15:00:00", "2026-12-16"),
            ("2026-12-18 09:00", "2026-12-21"),  # Friday
            ("2026-12-19 09:00", "2026-12-22"),  # Saturday
            ("2026-10-28 09:00", "2026-10-30"),  # before Republic Day
            ("2026-12-31 16:00", "2027-01-05"),  # New Year's Day, and then a weekend
            ("2027-03-08 09:00", "2027-03-12"),  # before Ramazan Bayramı
            ("2025-06-05 09:00", "2025-06-10"),  # before Kurban Bayramı
        ]:
            with self.subTest(placed):
                self.assertEqual(ship_by(at(placed)), date.fromisoformat(due))

    def test_a_year_without_feast_days_is_refused(self):
        first, last = plain_rules.KNOWN_YEARS[0], plain_rules.KNOWN_YEARS[-1]
        for placed, year in [
            (f"{first - 1}-12-31 23:00", first - 1),
            (f"{last}-12-31 09:00", last + 1),
            ("9999-12-31 23:00", 9999),
        ]:
            with self.assertRaises(UnknownYear) as caught:
                ship_by(at(placed))
            self.assertEqual(caught.exception.year, year)


class Classes(unittest.TestCase):
    def test_each_outcome(self):
        for given, outcome in [
            (order("2026-12-15 23:59"), "on_time"),
            (order("2026-12-16 00:00"), "late"),
            (order(), "late"),
            (order(placed="2026-12-17 10:00"), "pending"),
            (order(None, "2026-12-14 11:00", "seller"), "seller_cancelled"),
            (order("2026-12-14 11:00", "2026-12-14 12:00", "seller"), "seller_cancelled"),
            (order(None, "2026-12-15 23:59", "buyer"), "buyer_cancelled"),
            (order(None, "2026-12-16 00:00", "buyer"), "late"),
            (order("2026-12-14 11:00", "2026-12-17 12:00", "buyer"), "on_time"),
            (order("2026-12-17 11:00", "2026-12-14 12:00", "buyer"), "buyer_cancelled"),
        ]:
            with self.subTest(given):
                self.assertEqual(classify(given, TODAY), outcome)

    def test_every_history_around_a_deadline_on_every_day(self):
        for day, hour in product(plain_rules.KNOWN_DAYS, [time(9), time(15)]):
            placed = datetime.combine(day, hour)
            if not (due := plain_rules.due(placed)):
                continue
            overdue = datetime.combine(due + timedelta(days=1), time(0))
            moments = [placed, overdue - timedelta(milliseconds=1), overdue]
            cancellations = [(None, None), *product(moments, ["buyer", "seller"])]
            for shipped, cancellation, now in product([None, *moments], cancellations, moments):
                given, today = Order(placed, shipped, *cancellation), now.date()
                self.assertEqual(classify(given, today), plain_rules.outcome(given, today), (given, today))

    def test_later_events_have_not_happened_yet(self):
        given = order("2026-12-15 09:00", "2026-12-16 09:00", "seller")
        outcomes = [classify(given, date(2026, 12, day)) for day in (14, 15, 16)]
        self.assertEqual(outcomes, ["pending", "on_time", "seller_cancelled"])


class Scores(unittest.TestCase):
    def test_rounded_percentages(self):
        for on_time, late, cancelled, rating in [
            (0, 0, 0, (0, None)),
            (1, 0, 0, (100, "gold")),
            (18, 1, 0, (95, "gold")),  # 94.7% is rounded up to the bar.
            (19, 0, 1, (90, "silver")),
            (4, 1, 0, (80, "bronze")),
            (79, 21, 0, (79, None)),
            (1, 0, 9, (0, None)),
        ]:
            orders = [order("2026-12-14 11:00")] * on_time + [order()] * late
            orders += [order(None, "2026-12-14 11:00", "seller")] * cancelled
            with self.subTest((on_time, late, cancelled)):
                self.assertEqual(rate(orders, TODAY), rating)

    def test_every_small_mix_of_orders(self):
        kinds = [order("2026-12-14 11:00"), order(), order(None, "2026-12-14 11:00", "seller")]
        uncounted = [order(None, "2026-12-14 11:00", "buyer"), order(placed="2026-12-18 10:00")]
        for counts in product(range(61), range(13), range(5)):
            orders = [kind for kind, count in zip(kinds, counts) for _ in range(count)] + uncounted
            self.assertEqual(rate(orders, TODAY), plain_rules.old_rating(orders, TODAY), counts)

    def test_only_the_last_90_days_count(self):
        for placed, score in [("2026-09-20", 50), ("2026-09-19", 100), ("2026-12-19", 100)]:
            orders = [order("2026-12-14 11:00"), order(placed=placed)]
            self.assertEqual(rate(orders, TODAY)[0], score)


if __name__ == "__main__":
    unittest.main()
