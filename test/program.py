"""Runs the built program, $PROGRAM, on a sample, and takes its reports apart."""

import csv
import os
import re
import subprocess
from collections import namedtuple
from datetime import date, time

from model import Cells
from samples import rng

COLUMNS = "order_id seller placed_at shipped_at cancelled_at cancelled_by courier_failed".split()

ForecastRow = namedtuple("ForecastRow", "points badge")


def written(event):
    return event.date() if event and event.time() == time.max else event


def run(command, sellers, today, **options):
    """What the command prints for these sellers' orders, shuffled. An option that's None is left out."""
    lines = [
        [id, name, placed_at, written(shipped_at), written(cancelled_at), cancelled_by, courier_failed]
        for name, rows in sellers.items()
        for id, (placed_at, shipped_at, cancelled_at, cancelled_by), courier_failed in rows
    ]
    rng.shuffle(lines)
    path = f"orders-{os.getpid()}.csv"
    with open(path, "w", newline="", encoding="utf-8") as file:
        csv.writer(file).writerows([COLUMNS, *lines])
    arguments = [os.environ["PROGRAM"], command, path, "--today", str(today)]
    for option, value in options.items():
        if value is not None:
            arguments += [f"--{option.replace('_', '-')}", str(value)]
    return subprocess.check_output(arguments, encoding="utf-8")


def compare(sellers, today):
    table = run("compare", sellers, today).split("\n\n")[0].splitlines()[1:]
    return {name: Cells(*cells) for name, *cells in (re.split("  +", line) for line in table)}


def lines_of(letter):
    """As the model gives them: none is empty, and a table's cells have two spaces between them."""
    return [re.sub("  +", "  ", line) for line in letter.splitlines() if line]


def letters(sellers, today, max_ids=None):
    """Each letter's seller and text, in the order that they're printed."""
    output = run("explain", sellers, today, max_ids=max_ids)
    parts = re.split(rf"^== (.*), on {today} ==$", output, flags=re.M)[1:]
    return list(zip(parts[::2], parts[1::2]))


def forecasts(sellers, today, days, pace=None, max_ids=None):
    """Each seller's lines, in the order that they're printed."""
    output = run("forecast", sellers, today, days=days, pace=pace, max_ids=max_ids)
    parts = re.split(rf"^== (.*), forecast on {today} ==$", output, flags=re.M)[1:]
    return {name: lines_of(letter) for name, letter in zip(parts[::2], parts[1::2])}


def table_of(forecast):
    """The points and the badge of each day that has a row."""
    rows = [line.split("  ") for line in forecast if line[0].isdigit()]
    return {date.fromisoformat(day): ForecastRow(shown, name) for day, shown, _, name in rows}
