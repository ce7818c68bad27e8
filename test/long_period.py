#!/usr/bin/env python3
"""Feeds a run a day to the built program, and asks it for the longest period with the most steps.

The arguments are the numbers of cities, days, members and runs. The defaults are the largest region
and more than a year of short runs.
"""
import sys
import urllib.error
from concurrent.futures import ThreadPoolExecutor

from built_server import call, day, run_path, start, timed, wait_until_up

CITIES, DAYS, MEMBERS, RUNS = map(int, sys.argv[1:] or (500, 2, 1, 400))
PIECE_SIZE = 10_000
NAMES = [f"{number:064}" for number in range(CITIES)]

# Days count from the issue of the last complete run, which is day 0. The period ends with that run.
PERIOD = range(DAYS - 366, DAYS)
PAST = range(PERIOD[0], 0)


def define(names):
    cities = [{"name": name, "population": 1_000_000_000} for name in names]
    call("PUT", "/regions/all", {"base": 18, "cities": cities})


def post_run(issued, celsius, names=NAMES):
    shape = {"first_day": day(issued), "last_day": day(issued + DAYS - 1), "members": MEMBERS}
    call("PUT", run_path(issued), shape)
    cells = [(city, day(issued + lead)) for city in names for lead in range(DAYS)]
    step = PIECE_SIZE // MEMBERS
    for begin in range(0, len(cells), step):
        piece = [
            {"city": city, "day": date, "member": member, "celsius": celsius}
            for city, date in cells[begin : begin + step]
            for member in range(MEMBERS)
        ]
        call("POST", run_path(issued) + "/temperatures", {"temperatures": piece})


def period(limit=30, normal="", dates=PERIOD):
    days = f"first_day={day(dates[0])}&last_day={day(dates[-1])}"
    return call("GET", f"/regions/all/period?model=gefs&{days}&limit={limit}&normal={normal}")


def change():
    return call("GET", "/regions/all/change?model=gefs")


def check():
    define(NAMES)
    with ThreadPoolExecutor(4) as feeds:
        list(feeds.map(lambda issued: post_run(issued, 10), range(1 - RUNS, 1)))
    post_run(1, 9, NAMES[1:])

    reply = timed("a period with no observations", period)
    assert len(reply["days"]) == 366 and len(reply["steps"]) == min(RUNS, 30)
    assert reply["steps"][-1]["totals"]["after"] == 8 * min(RUNS + DAYS - 1, 366)
    assert reply["arriving"]["change"] == DAYS - 1
    assert timed("its last step", lambda: period(1))["steps"] == reply["steps"][-1:]

    # No run reaches the second half of this period.
    ahead = range(DAYS - 183, DAYS + 183)
    filled = timed("a period with the largest normal", lambda: period(normal=200, dates=ahead))
    covered = min(RUNS + DAYS - 1, 183)
    assert filled["total"] == 8 * covered + 200 * (366 - covered)
    assert filled["steps"][-1]["totals"]["after"] == filled["total"]

    for past in PAST:
        piece = [{"city": name, "day": day(past), "celsius": 12} for name in NAMES]
        call("POST", "/observations", {"observations": piece})
    assert timed("a period with its observations", period)["total"] == 6 * len(PAST) + 8 * DAYS

    post_run(2, 9, [])
    assert change()["from"]["issued"].startswith(day(0))

    define(NAMES[:-1] + ["new"])
    assert timed("a change with no complete run", change)["from"]["issued"].startswith(day(1))
    try:
        timed("a period with no complete run", period)
        sys.exit("a run that lacks a city made a step")
    except urllib.error.HTTPError as refusal:
        assert refusal.code == 404, refusal.code


server = start()
try:
    wait_until_up(server)
    check()
finally:
    server.kill()
    server.wait()
