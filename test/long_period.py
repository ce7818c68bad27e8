#!/usr/bin/env python3
"""Feeds a run a day to the built program, and asks it for the longest period with the most steps.

The arguments are the numbers of cities, days, members and runs. The defaults are the largest region
and more than a year of short runs.
"""
import itertools
import sys
from concurrent.futures import ThreadPoolExecutor

from built_server import (
    call, change, city, day, declare, define_region, expect_refusal, observe, post_run,
    running_server, timed,
)

CITIES, DAYS, MEMBERS, RUNS = map(int, sys.argv[1:] or (500, 2, 1, 400))
NAMES = [city(number) for number in range(CITIES)]

# Days count from the issue of the last complete run, which is day 0. The period ends with that run.
PERIOD = range(DAYS - 366, DAYS)
PAST = range(PERIOD[0], 0)


def issue(first_day, celsius, names=NAMES):
    declare(first_day, DAYS, MEMBERS)
    post_run(first_day, list(itertools.product(names, range(DAYS))), MEMBERS, celsius)


def period(limit=30, normal="", dates=PERIOD):
    days = f"first_day={day(dates[0])}&last_day={day(dates[-1])}"
    return call("GET", f"/regions/all/period?model=gefs&{days}&limit={limit}&normal={normal}")


def check():
    define_region(NAMES)
    with ThreadPoolExecutor(4) as feeds:
        list(feeds.map(lambda first_day: issue(first_day, 10), range(1 - RUNS, 1)))
    issue(1, 9, NAMES[1:])

    reply = timed("a period with no observations", period)
    assert len(reply["days"]) == 366 and len(reply["steps"]) == min(RUNS, 30)
    assert reply["steps"][-1]["totals"]["after"] == 8 * min(RUNS + DAYS - 1, 366)
    assert reply["arriving"]["change"] == DAYS - 1
    assert timed("its last step", lambda: period(1))["steps"] == reply["steps"][-1:]

    # No run reaches the second half of this period.
    ahead = range(DAYS - 183, DAYS + 183)
    filled = timed("a period with the largest normal", lambda: period(normal=200, dates=ahead))
    covered = min(RUNS + DAYS - 1, 183)
    assert filled["total"] == 8 * covered + 200 * (366 - covered)
    assert filled["steps"][-1]["totals"]["after"] == filled["total"]

    for past in PAST:
        observe([{"city": name, "day": day(past), "celsius": 12} for name in NAMES])
    assert timed("a period with its observations", period)["total"] == 6 * len(PAST) + 8 * DAYS

    issue(2, 9, [])
    assert change()["from"]["issued"].startswith(day(0))

    define_region(NAMES[:-1] + ["new"])
    assert timed("a change with no complete run", change)["from"]["issued"].startswith(day(1))
    expect_refusal(404, lambda: timed("a period with no complete run", period))


with running_server():
    check()
