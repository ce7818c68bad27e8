#!/usr/bin/env python3
"""Feeds the built program until its memory is full, and checks that deleting a run makes room.

The runs have the largest ensembles and the longest names, since those take the most to remove.
"""
import itertools
import time
import urllib.error

from built_server import call, city, day, declare, post, run_path, running_server

MEMORY = "64M"
CITY_DAYS_IN_RUN = 50_000


def has_room_for(request):
    try:
        request()
    except urllib.error.HTTPError as refusal:
        if refusal.code != 507:
            raise
        return False
    return True


def try_to_declare(run):
    return has_room_for(lambda: declare(run, days=1, members=200))


def try_to_post(run, cities):
    piece = [{"city": city(n), "day": day(run), "member": 0, "celsius": 5} for n in cities]
    return has_room_for(lambda: post(run, piece))


def post_until_refused():
    """Posts runs until even the smallest piece is refused, and returns the last one's number."""
    size = 200
    for run in itertools.count():
        if not try_to_declare(run):
            return run
        posted = 0
        while posted < CITY_DAYS_IN_RUN:
            if try_to_post(run, range(posted, posted + size)):
                posted += size
            elif size > 1:
                size //= 2
            else:
                return run


def fill():
    last_run = post_until_refused()
    assert last_run >= 1, "the server had no room for a whole run"
    return last_run


def once_there_is_room(deadline, request):
    """Until the runtime has taken back what a removal freed, it may also answer with a 503."""
    while True:
        try:
            if request():
                return
        except urllib.error.HTTPError as refusal:
            assert refusal.code == 503 and b"low on memory" in refusal.read(), refusal.code
        assert time.monotonic() < deadline, "deleting a run made no room"
        time.sleep(0.1)


def delete_and_replace(old_run, new_run):
    call("DELETE", run_path(old_run))
    assert all(run["first_day"] != day(old_run) for run in call("GET", "/models/gefs/runs")["runs"])
    deadline = time.monotonic() + 60
    once_there_is_room(deadline, lambda: try_to_declare(new_run))
    for begin in range(0, CITY_DAYS_IN_RUN // 2, 200):
        once_there_is_room(deadline, lambda: try_to_post(new_run, range(begin, begin + 200)))


with running_server(STET_MEMORY=MEMORY, DATA="data"):
    delete_and_replace(0, fill() + 1)

# A server that was full when it was killed can do the same.
with running_server(STET_MEMORY=MEMORY, DATA="restarted"):
    last_run = fill()

with running_server(STET_MEMORY=MEMORY, DATA="restarted"):
    delete_and_replace(0, last_run + 1)
