"""Starts and calls the built program, for the scripts in this folder."""
import contextlib
import datetime
import json
import os
import subprocess
import sys
import time
import urllib.error
import urllib.request
from concurrent.futures import ThreadPoolExecutor
from decimal import Decimal

TOKEN = "feed-token-0123456789"
PIECE_SIZE = 10_000


def call(method, path, body=None, key=None):
    headers = {"authorization": f"Bearer {TOKEN}", "content-type": "application/json"}
    request = urllib.request.Request(
        os.environ["URL"] + path,
        data=None if body is None else json.dumps(body).encode(),
        headers=headers if key is None else headers | {"idempotency-key": key},
        method=method,
    )
    with urllib.request.urlopen(request, timeout=60) as reply:
        return json.loads(reply.read() or "null", parse_float=Decimal)


def expect_refusal(status, request):
    """Makes a request that has to get that status, and returns the reply."""
    try:
        request()
    except urllib.error.HTTPError as refusal:
        assert refusal.code == status, refusal.code
        return json.load(refusal)
    raise AssertionError(f"a request that should get {status} was accepted")


@contextlib.contextmanager
def running_server(**settings):
    """Starts the server on any data that's there, and kills it after the block."""
    tokens = {"WRITER_TOKENS": f"feed:{TOKEN}", "READER_TOKENS": "analyst:analyst-token-0123456789"}
    server = subprocess.Popen([os.environ["PROGRAM"]], env=os.environ | tokens | settings)
    try:
        timed("starting", lambda: wait_until_up(server))
        yield
    finally:
        server.kill()
        server.wait()


def wait_until_up(server):
    while server.poll() is None:
        try:
            return urllib.request.urlopen(os.environ["URL"] + "/healthz", timeout=60).close()
        except OSError:
            time.sleep(0.1)
    sys.exit("the server didn't start")


def timed(label, action):
    began = time.monotonic()
    try:
        return action()
    finally:
        print(f"{label}: {time.monotonic() - began:.2f} s", flush=True)


def day(number):
    return str(datetime.date(2026, 1, 1) + datetime.timedelta(number))


def city(number):
    """A name of the longest kind."""
    return f"{number:064}"


def define_region(names):
    cities = [{"name": name, "population": 1_000_000_000} for name in names]
    call("PUT", "/regions/all", {"base": 18, "cities": cities})


def change():
    return call("GET", "/regions/all/change?model=gefs")


def observe(observations, **word):
    return call("POST", "/observations", {"observations": observations} | word)


def run_path(first_day, model="gefs"):
    """A run is known by its first day's number, and is issued as that day begins."""
    return f"/models/{model}/runs/{day(first_day)}T00:00:00Z"


def declare(first_day, days, members, model="gefs", key=None):
    shape = {"first_day": day(first_day), "last_day": day(first_day + days - 1), "members": members}
    call("PUT", run_path(first_day, model), shape, key)


def post(first_day, readings, model="gefs", key=None):
    path = run_path(first_day, model) + "/temperatures"
    return call("POST", path, {"temperatures": readings}, key)


def post_run(first_day, cells, members, celsius, feeds=1):
    """Adds every member of each cell in the largest pieces, from that many feeds at once.

    A cell is a city and a number of days after the run's first.
    """

    def post_piece(begin):
        readings = [
            {"city": name, "day": day(first_day + lead), "member": member, "celsius": celsius}
            for name, lead in cells[begin : begin + step]
            for member in range(members)
        ]
        return post(first_day, readings)["added"]

    step = PIECE_SIZE // members
    with ThreadPoolExecutor(feeds) as pool:
        assert sum(pool.map(post_piece, range(0, len(cells), step))) == len(cells) * members
