#!/usr/bin/env python3
"""Sends the largest series, batch and project through the built server, and checks the results."""
import csv
import json
import os
import random
import subprocess
import time
import urllib.error
import urllib.parse
import urllib.request
from decimal import Decimal

MAX_BODY = 32 << 20
MAX_VALUES = 200_000
token = ""


def call(method, path, body=None, status=200):
    data = None if body is None else json.dumps(body, separators=(",", ":")).encode()
    headers = {"content-type": "application/json"}
    if token:
        headers["authorization"] = f"Bearer {token}"
    request = urllib.request.Request(os.environ["URL"] + path, data, headers, method=method)
    try:
        reply = urllib.request.urlopen(request, timeout=60)
    except urllib.error.HTTPError as refusal:
        reply = refusal
    text = reply.read().decode()
    assert reply.status == status, (method, path, reply.status, text[:300])
    return json.loads(text) if "json" in reply.headers.get("content-type", "") else text


def wait_for(is_done):
    deadline = time.monotonic() + 120
    while not is_done():
        assert time.monotonic() < deadline, "timed out"
        time.sleep(0.1)


def is_up():
    try:
        call("GET", "/healthz")
        return True
    except urllib.error.URLError:
        return False


def add_project():
    body = {"name": "Alps", "training_years": {"first": 1981, "last": 2010}}
    return "/projects/" + call("POST", "/projects", body, 201)["id"]


def series(year, values):
    return {"dates": [f"{year}-02-30"] * len(values), "values": values}


def run(model, training, future):
    return {
        "model": model, "scenario": "ssp245", "variable": "pr",
        "period": {"first": 2041, "last": 2070},
        "training": series(1990, training), "future": series(2050, future),
    }


def rainfall(wet_share, mean):
    wet = lambda: round(random.expovariate(1 / mean), 2)
    return [wet() if random.random() < wet_share else 0 for _ in range(MAX_VALUES)]


def count(project, condition):
    return call("GET", f"{project}/runs?filter={urllib.parse.quote(condition)}")["total"]


def check_largest_batch():
    project = add_project()
    observed, training = rainfall(0.4, 8), rainfall(0.7, 3)
    future = rainfall(0.7, 5)[2:] + [-1e9, 1e9]
    call("PUT", f"{project}/observations/pr", series(1990, observed), 204)

    runs = [run(f"M{n}", random.sample(training, MAX_VALUES), future) for n in range(4)]
    runs.append(run("filler", training, future[:150_000]))
    assert 0.95 * MAX_BODY < len(json.dumps(runs, separators=(",", ":"))) < MAX_BODY
    ids = call("POST", f"{project}/runs", {"runs": runs}, 201)["ids"]
    wait_for(lambda: count(project, "status = 'corrected'") == len(runs))

    sheets = [call("GET", f"{project}/runs/{id}/corrected.csv") for id in ids[:2]]
    assert sheets[0] == sheets[1], "the order of the samples changed the result"
    rows = csv.DictReader(sheets[0].splitlines())
    pairs = [(Decimal(row["raw"]), Decimal(row["corrected"])) for row in rows]
    assert [float(raw) for raw, _ in pairs] == future

    pairs.sort()
    assert all(a[1] <= b[1] for a, b in zip(pairs, pairs[1:])), "the output decreased"
    for end, is_beyond in [(min, Decimal.__lt__), (max, Decimal.__gt__)]:
        limit = Decimal(str(end(training)))
        offsets = {corrected - raw for raw, corrected in pairs if is_beyond(raw, limit)}
        assert offsets == {Decimal(str(end(observed))) - limit}, offsets


def check_fullest_project():
    project = add_project()
    for batch in range(10):
        runs = [run(f"M{batch}-{n}", [1, 2], [3]) for n in range(1000)]
        call("POST", f"{project}/runs", {"runs": runs}, 201)
    refusal = call("POST", f"{project}/runs", {"runs": [run("extra", [1], [1])]}, 409)
    assert refusal["code"] == "too_many_runs"
    assert count(project, "true") == 10_000

    # It can be deleted while its runs are being corrected.
    call("PUT", f"{project}/observations/pr", series(1990, [2, 3]), 204)
    wait_for(lambda: count(project, "status = 'corrected'") >= 100)
    call("DELETE", project, status=204)


random.seed(1)
server = subprocess.Popen([os.environ["PROGRAM"]])
try:
    wait_for(is_up)
    token = call("POST", "/join", {"name": "ann", "password": "ann's long password"})["token"]
    check_largest_batch()
    check_fullest_project()
finally:
    server.terminate()
    server.wait()
