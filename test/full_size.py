#!/usr/bin/env python3
"""Feeds two runs to the built program from several feeds at once, kills it, and checks its reports.

The arguments are the numbers of cities, days and members. The defaults are the largest region and
the longest run, with few members.
"""
import itertools
import json
import sys
import urllib.error
from concurrent.futures import ThreadPoolExecutor

from built_server import call, day, run_path, start, timed, wait_until_up

CITIES, DAYS, MEMBERS = map(int, sys.argv[1:] or (500, 100, 3))
PIECE_SIZE = 10_000
NAMES = [f"{number:064}" for number in range(CITIES)]


def post_run(first_day, cells, celsius):
    def post(begin):
        piece = [
            {"city": city, "day": day(first_day + lead), "member": member, "celsius": celsius}
            for city, lead in cells[begin : begin + step]
            for member in range(MEMBERS)
        ]
        return call("POST", run_path(first_day) + "/temperatures", {"temperatures": piece})["added"]

    step = PIECE_SIZE // MEMBERS
    with ThreadPoolExecutor(4) as feeds:
        assert sum(feeds.map(post, range(0, len(cells), step))) == len(cells) * MEMBERS


def change():
    return call("GET", "/regions/all/change?model=gefs")


def fill():
    cities = [{"name": name, "population": 1_000_000_000} for name in NAMES]
    call("PUT", "/regions/all", {"base": 18, "cities": cities})
    for first_day in (0, 1):
        shape = {"first_day": day(first_day), "last_day": day(first_day + DAYS - 1)}
        call("PUT", run_path(first_day), shape | {"members": MEMBERS})

    observations = [{"city": name, "day": day(0), "celsius": 12} for name in NAMES]
    call("POST", "/observations", {"observations": observations})

    cells = list(itertools.product(NAMES, range(DAYS)))
    timed("posting a run", lambda: post_run(0, cells, 10))
    post_run(1, cells[:-1], 9)
    parts = timed("a partial change", change)["totals"]["parts"]
    assert parts == {"revised": DAYS - 1, "newly_covered": 0, "observed": 0}, parts
    post_run(1, cells[-1:], 9)


def check():
    parts = timed("a complete change", change)["totals"]["parts"]
    assert parts == {"revised": DAYS - 1, "newly_covered": 9, "observed": -2}, parts
    demand = timed("a run's demand", lambda: call("GET", "/regions/all/demand?model=gefs"))
    assert demand["total"] == 9 * DAYS, demand["total"]


def observe_the_largest_piece():
    piece = [{"city": f"{n:064}", "day": day(-1), "celsius": -99.99} for n in range(PIECE_SIZE + 1)]
    try:
        call("POST", "/observations", {"observations": piece})
        sys.exit("a piece of too many observations was taken")
    except urllib.error.HTTPError as refusal:
        assert refusal.code == 400, refusal.code

    assert call("POST", "/observations", {"observations": piece[1:]})["added"] == PIECE_SIZE


def correct_the_largest_old_piece():
    def post(values, **word):
        piece = [
            {"city": f"{n:064}", "day": "2020-01-01", "celsius": celsius}
            for n, celsius in enumerate(values)
        ]
        return call("POST", "/observations", {"observations": piece} | word)

    assert post([-99.99] * PIECE_SIZE)["added"] == PIECE_SIZE
    last_differs = [-99.99] * (PIECE_SIZE - 1) + [5]
    try:
        timed("refusing an old correction", lambda: post(last_differs))
        sys.exit("an old observation was overwritten")
    except urllib.error.HTTPError as refusal:
        assert f"{PIECE_SIZE - 1:064} on 2020-01-01" in json.load(refusal)["message"]

    assert post(last_differs, correct_old=True)["corrected"] == 1


def repeat_the_largest_piece():
    """Each temperature is in an ensemble of its own, of the largest size."""
    path = run_path(0).replace("gefs", "repeated")
    cells = itertools.product([f"{n:064}" for n in range(PIECE_SIZE // 100)], range(100))
    piece = [{"city": city, "day": day(lead), "member": 199, "celsius": 5} for city, lead in cells]

    def declare():
        call("PUT", path, {"first_day": day(0), "last_day": day(99), "members": 200}, key="run")

    def post(temperatures, key=None):
        return call("POST", path + "/temperatures", {"temperatures": temperatures}, key)

    declare()
    first = post(piece, "piece")
    assert timed("a repeat that's skipped", lambda: post(piece, "piece")) == first
    call("DELETE", path)
    declare()
    post(piece[:-1])
    again = timed("a repeat that's stored", lambda: post(piece, "piece"))
    assert again == {"added": 1, "corrected": 0, "unchanged": PIECE_SIZE - 1}, again


def fill_to_the_limit_and_remove():
    def post(places):
        piece = [{"city": f"c{n}", "day": day(1), "member": 0, "celsius": 5} for n in places]
        call("POST", run_path(1) + "/temperatures", {"temperatures": piece})

    room = range(100_000 - CITIES * DAYS)
    for begin in room[::PIECE_SIZE]:
        post(room[begin : begin + PIECE_SIZE])
    try:
        post(["-extra"])
        sys.exit("a full run took another city")
    except urllib.error.HTTPError as refusal:
        assert json.load(refusal)["error"] == "run_is_full"

    timed("removing a full run", lambda: call("DELETE", run_path(1)))
    assert len(call("GET", "/models/gefs/runs")["runs"]) == 1

    shape = {"first_day": day(1), "last_day": day(1), "members": 1}
    timed("declaring it again", lambda: call("PUT", run_path(1), shape))
    assert call("GET", "/regions/all/demand?model=gefs")["run"]["received"] == 0


server = start()
try:
    wait_until_up(server)
    fill()
    server.kill()
    server.wait()
    server = start()
    timed("restarting", lambda: wait_until_up(server))
    check()
    observe_the_largest_piece()
    correct_the_largest_old_piece()
    repeat_the_largest_piece()
    fill_to_the_limit_and_remove()
finally:
    server.kill()
    server.wait()
