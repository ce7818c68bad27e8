"""Starts and calls the built program, for the scripts in this folder."""
import datetime
import json
import os
import subprocess
import sys
import time
import urllib.request
from decimal import Decimal

TOKEN = "feed-token-0123456789"


def call(method, path, body=None, key=None):
    headers = {"authorization": f"Bearer {TOKEN}", "content-type": "application/json"}
    request = urllib.request.Request(
        os.environ["URL"] + path,
        data=None if body is None else json.dumps(body).encode(),
        headers=headers if key is None else headers | {"idempotency-key": key},
        method=method,
    )
    with urllib.request.urlopen(request, timeout=60) as reply:
        return json.loads(reply.read() or "null", parse_float=Decimal)


def start(**settings):
    tokens = {"WRITER_TOKENS": f"feed:{TOKEN}", "READER_TOKENS": "analyst:analyst-token-0123456789"}
    return subprocess.Popen([os.environ["PROGRAM"]], env=os.environ | tokens | settings)


def wait_until_up(server):
    while server.poll() is None:
        try:
            return urllib.request.urlopen(os.environ["URL"] + "/healthz", timeout=60).close()
        except OSError:
            time.sleep(0.1)
    sys.exit("the server didn't start")


def timed(label, action):
    began = time.monotonic()
    try:
        return action()
    finally:
        print(f"{label}: {time.monotonic() - began:.2f} s", flush=True)


def day(number):
    return str(datetime.date(2026, 1, 1) + datetime.timedelta(number))


def run_path(first_day):
    return f"/models/gefs/runs/{day(first_day)}T00:00:00Z"
