#!/usr/bin/env python3
"""Adds years to a copy of the project, by the steps in NOTES.md, and releases it after each one.

It takes minutes, so the gate doesn't run it. The feast days come from the arithmetical Islamic
calendar, so they're only good for a test.
"""

import shutil
import subprocess
import sys
import tempfile
from datetime import timedelta
from itertools import count, takewhile
from pathlib import Path

PROJECT = Path(__file__).resolve().parent.parent
sys.dont_write_bytecode = True
sys.path.insert(0, str(PROJECT / "test"))
from legacy import feasts_by_the_moon
from plain_rules import KNOWN_YEARS


def insert_after(path, start, line):
    before, found, after = path.read_text(encoding="utf-8").partition(start)
    assert found, f"{path.name} has no {start!r}"
    path.write_text(f"{before}{start}{line}\n{after}", encoding="utf-8")


def fits(year):
    """FEASTS holds one of each feast for a year."""
    return len(feasts_by_the_moon(year)) == 2


def add_year(project, year):
    ramazan, kurban = feasts_by_the_moon(year)
    first_days = ", ".join(f"date({year}, {day.month}, {day.day})" for day in (ramazan, kurban))
    insert_after(project / "legacy/seller_rating.py", "FEASTS = {\n", f"    {year}: ({first_days}),")
    days = [str(first + timedelta(n)) for first, length in [(ramazan, 3), (kurban, 4)] for n in range(length)]
    insert_after(project / "test/plain_rules.py", 'for day in """\n', " ".join(days))


with tempfile.TemporaryDirectory() as folder:
    project = shutil.copytree(PROJECT, Path(folder, "project"), ignore=shutil.ignore_patterns(".git", "out", "tmp"))
    for year in [KNOWN_YEARS[0] - 1, *takewhile(fits, count(KNOWN_YEARS[-1] + 1))]:
        print(f"adding {year}", flush=True)
        add_year(project, year)
        subprocess.run(["stet", "release", "--scripts"], cwd=project, check=True)
