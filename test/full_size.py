#!/usr/bin/env python3
"""Puts the largest requests through the built program.

It feeds two runs from several feeds at once, checks their change just before the last temperature,
kills the server, and checks their change and demand after a restart. It then checks that:
- the largest piece of observations is taken, and a larger one is refused;
- the largest correction of old observations takes correct_old;
- the largest piece that's repeated under its key is skipped only while its run has all of it;
- a full run refuses another city, and can be removed and declared again with nothing in it.

The arguments are the numbers of cities, days and members. The defaults are the largest region and
the longest run, with few members.
"""
import itertools
import sys

from built_server import (
    PIECE_SIZE, call, change, city, day, declare, define_region, expect_refusal, observe, post,
    post_run, run_path, running_server, timed,
)

CITIES, DAYS, MEMBERS = map(int, sys.argv[1:] or (500, 100, 3))
NAMES = [city(number) for number in range(CITIES)]


def feed_two_runs():
    define_region(NAMES)
    for first_day in (0, 1):
        declare(first_day, DAYS, MEMBERS)
    observe([{"city": name, "day": day(0), "celsius": 12} for name in NAMES])

    cells = list(itertools.product(NAMES, range(DAYS)))
    timed("posting a run", lambda: post_run(0, cells, MEMBERS, 10, feeds=4))
    post_run(1, cells[:-1], MEMBERS, 9, feeds=4)
    parts = timed("a partial change", change)["totals"]["parts"]
    assert parts == {"revised": DAYS - 1, "newly_covered": 0, "observed": 0}, parts
    post_run(1, cells[-1:], MEMBERS, 9)


def check_the_reports():
    parts = timed("a complete change", change)["totals"]["parts"]
    assert parts == {"revised": DAYS - 1, "newly_covered": 9, "observed": -2}, parts
    demand = timed("a run's demand", lambda: call("GET", "/regions/all/demand?model=gefs"))
    assert demand["total"] == 9 * DAYS, demand["total"]


def observe_the_largest_piece():
    piece = [{"city": city(n), "day": day(-1), "celsius": -99.99} for n in range(PIECE_SIZE + 1)]
    expect_refusal(400, lambda: observe(piece))
    assert observe(piece[1:])["added"] == PIECE_SIZE


def correct_the_largest_old_piece():
    piece = [{"city": city(n), "day": "2020-01-01", "celsius": -99.99} for n in range(PIECE_SIZE)]
    assert observe(piece)["added"] == PIECE_SIZE

    piece[-1]["celsius"] = 5
    reply = expect_refusal(409, lambda: timed("refusing an old correction", lambda: observe(piece)))
    assert f"{city(PIECE_SIZE - 1)} on 2020-01-01" in reply["message"]
    assert observe(piece, correct_old=True)["corrected"] == 1


def repeat_the_largest_piece():
    """Each temperature is in an ensemble of its own, of the largest size."""
    model = "repeated"
    cells = itertools.product(range(PIECE_SIZE // 100), range(100))
    piece = [{"city": city(n), "day": day(lead), "member": 199, "celsius": 5} for n, lead in cells]

    declare(0, 100, 200, model, key="run")
    first = post(0, piece, model, key="piece")
    assert timed("a repeat that's skipped", lambda: post(0, piece, model, key="piece")) == first
    call("DELETE", run_path(0, model))
    declare(0, 100, 200, model, key="run")
    post(0, piece[:-1], model)
    again = timed("a repeat that's stored", lambda: post(0, piece, model, key="piece"))
    assert again == {"added": 1, "corrected": 0, "unchanged": PIECE_SIZE - 1}, again


def fill_to_the_limit_and_remove():
    room = [(f"c{n}", 0) for n in range(100_000 - CITIES * DAYS)]
    post_run(1, room, members=1, celsius=5)
    reply = expect_refusal(409, lambda: post_run(1, [("c-extra", 0)], members=1, celsius=5))
    assert reply["error"] == "run_is_full"

    timed("removing a full run", lambda: call("DELETE", run_path(1)))
    assert len(call("GET", "/models/gefs/runs")["runs"]) == 1

    timed("declaring it again", lambda: declare(1, days=1, members=1))
    assert call("GET", "/regions/all/demand?model=gefs")["run"]["received"] == 0


with running_server():
    feed_two_runs()

with running_server():
    check_the_reports()
    observe_the_largest_piece()
    correct_the_largest_old_piece()
    repeat_the_largest_piece()
    fill_to_the_limit_and_remove()
