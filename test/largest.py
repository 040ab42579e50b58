#!/usr/bin/env python3
"""Sends the largest series, batch and project through the built server, and checks the results."""
import bisect
import csv
import functools
import json
import math
import os
import random
import subprocess
import time
import urllib.error
import urllib.parse
import urllib.request
from collections import Counter
from decimal import Decimal
from fractions import Fraction

MAX_BODY = 32 << 20
MAX_VALUES = 200_000
token = ""


def call(method, path, body=None, status=200):
    data = None if body is None else json.dumps(body, separators=(",", ":")).encode()
    headers = {"content-type": "application/json"}
    if token:
        headers["authorization"] = f"Bearer {token}"
    request = urllib.request.Request(os.environ["URL"] + path, data, headers, method=method)
    try:
        reply = urllib.request.urlopen(request, timeout=60)
    except urllib.error.HTTPError as refusal:
        reply = refusal
    text = reply.read().decode()
    assert reply.status == status, (method, path, reply.status, text[:300])
    return json.loads(text) if "json" in reply.headers.get("content-type", "") else text


def wait_for(is_done):
    deadline = time.monotonic() + 120
    while not is_done():
        assert time.monotonic() < deadline, "timed out"
        time.sleep(0.1)


def is_up():
    try:
        call("GET", "/healthz")
        return True
    except urllib.error.URLError:
        return False


def add_project():
    body = {"name": "Alps", "training_years": {"first": 1981, "last": 2010}}
    return "/projects/" + call("POST", "/projects", body, 201)["id"]


def series(first_year, values):
    """Dates the values at random, in 30 years of a 360-day calendar."""
    days = (random.randrange(30 * 360) for _ in values)
    dates = [f"{first_year + day // 360}-{day // 30 % 12 + 1:02}-{day % 30 + 1:02}" for day in days]
    return {"dates": dates, "values": values}


def run(model, training, future):
    return {
        "model": model, "scenario": "ssp245", "variable": "pr",
        "period": {"first": 2041, "last": 2070},
        "training": series(1981, training), "future": series(2041, future),
    }


def rainfall(wet_share, mean):
    wet = lambda: round(random.expovariate(1 / mean), 2)
    return [wet() if random.random() < wet_share else 0 for _ in range(MAX_VALUES)]


def count(project, condition):
    return call("GET", f"{project}/runs?filter={urllib.parse.quote(condition)}")["total"]


def download(project, id):
    rows = csv.DictReader(call("GET", f"{project}/runs/{id}/corrected.csv").splitlines())
    return [(row["date"], Decimal(row["raw"]), Decimal(row["corrected"])) for row in rows]


def rounded_down(number):
    return Fraction(math.floor(number * 10**9), 10**9)


def plain_quantiles(samples, count):
    ranked = [Fraction(str(sample)) for sample in sorted(samples)]
    for at in range(count):
        position = Fraction((len(ranked) - 1) * at, count - 1)
        low, high = (ranked[near(position)] for near in (math.floor, math.ceil))
        yield rounded_down(low + (high - low) * (position % 1))


def plain_correction(model, observed, value):
    """The table in README.md, in exact fractions."""
    above = bisect.bisect_right(model, value)
    tied = range(bisect.bisect_left(model, value), above)
    if tied:
        return observed[tied[(len(tied) - 1) // 2]]
    if value < model[0]:
        return value + observed[0] - model[0]
    if value > model[-1]:
        return value + observed[-1] - model[-1]
    part = (value - model[above - 1]) / (model[above] - model[above - 1])
    return rounded_down(observed[above - 1] + part * (observed[above] - observed[above - 1]))


def check_largest_batch():
    project = add_project()
    observed, training = rainfall(0.4, 8), rainfall(0.7, 3)
    future = rainfall(0.7, 5)[2:] + [-1e9, 1e9]
    call("PUT", f"{project}/observations/pr", series(1981, observed), 204)

    runs = [run(f"M{n}", random.sample(training, MAX_VALUES), future) for n in range(4)]
    runs.append(run("filler", training, future[:150_000]))
    assert 0.95 * MAX_BODY < len(json.dumps(runs, separators=(",", ":"))) < MAX_BODY
    ids = call("POST", f"{project}/runs", {"runs": runs}, 201)["ids"]
    wait_for(lambda: count(project, "status = 'corrected'") == len(runs))

    sheets = [download(project, id) for id in ids[:2]]
    for sent, sheet in zip(runs, sheets):
        assert [date for date, _, _ in sheet] == sent["future"]["dates"], "a date left its value"
    pairs, reordered = ([(raw, corrected) for _, raw, corrected in sheet] for sheet in sheets)
    assert pairs == reordered, "the order of the samples changed the result"
    assert [float(raw) for raw, _ in pairs] == future

    quantiles = [list(plain_quantiles(samples, len(training))) for samples in (training, observed)]
    mapping = call("GET", f"{project}/runs/{ids[0]}/mapping")
    for side, expected in zip(["model", "observed"], quantiles):
        assert mapping[side] == [float(quantile) for quantile in expected], side
    for raw, corrected in set(pairs):
        assert Fraction(corrected) == plain_correction(*quantiles, Fraction(raw)), (raw, corrected)

    pairs.sort()
    assert all(a[1] <= b[1] for a, b in zip(pairs, pairs[1:])), "the output decreased"
    for end, is_beyond in [(min, Decimal.__lt__), (max, Decimal.__gt__)]:
        limit = Decimal(str(end(training)))
        offsets = {corrected - raw for raw, corrected in pairs if is_beyond(raw, limit)}
        assert offsets == {Decimal(str(end(observed))) - limit}, offsets


def dated_in(months, dates, values):
    return [value for date, value in zip(dates, values) if int(date[5:7]) in months]


def plain_mean(values):
    """`values` may repeat a great deal, so each different one is only converted once."""
    total = sum(Fraction(str(value)) * times for value, times in Counter(values).items())
    return rounded_down(total / len(values))


def check_largest_seasons():
    project = add_project()
    observed = series(1981, rainfall(0.4, 8))
    sent = run("M", rainfall(0.7, 3), [-1e9, 1e9] + rainfall(0.7, 5)[2:])
    call("PUT", f"{project}/observations/pr", observed, 204)
    [id] = call("POST", f"{project}/runs", {"runs": [sent]}, 201)["ids"]
    seasons = [[1, 2, 12], [3], [4, 10], [5, 6, 7, 8, 9], [11]]
    call("PUT", f"{project}/observations/pr/seasons", {"seasons": seasons[::-1]}, 204)
    wait_for(lambda: count(project, "status = 'corrected'") == 1)

    sheet = download(project, id)
    assert [(date, float(raw)) for date, raw, _ in sheet] == list(zip(*sent["future"].values()))
    mappings = call("GET", f"{project}/runs/{id}/mapping")["seasons"]
    assert [mapping["months"] for mapping in mappings] == seasons
    _, *report = csv.reader(call("GET", f"{project}/runs/{id}/monthly.csv").splitlines())

    for months, mapping in zip(seasons, mappings):
        sides = [dated_in(months, **samples) for samples in (sent["training"], observed)]
        quantiles = [list(plain_quantiles(samples, len(sides[0]))) for samples in sides]
        for side, expected in zip(["model", "observed"], quantiles):
            assert mapping[side] == [float(quantile) for quantile in expected], (months, side)

        correct = functools.cache(lambda raw: plain_correction(*quantiles, Fraction(str(raw))))
        for raw, corrected in {row[1:] for row in sheet if int(row[0][5:7]) in months}:
            assert Fraction(corrected) == correct(raw), (months, raw, corrected)

        for month in months:
            real, past, future = (
                dated_in([month], **samples) for samples in (observed, sent["training"], sent["future"])
            )
            columns = [real, past, list(map(correct, past)), future, list(map(correct, future))]
            assert list(map(Fraction, report[month - 1])) == [month, *map(plain_mean, columns)], month


def check_one_too_many():
    project = add_project()
    call("PUT", f"{project}/observations/pr", series(1981, [1] * (MAX_VALUES + 1)), 400)
    call("POST", f"{project}/runs", {"runs": [run(f"M{n}", [1], [1]) for n in range(1001)]}, 400)


def check_fullest_project():
    project = add_project()
    for batch in range(10):
        runs = [run(f"M{batch}-{n}", [1, 2], [3]) for n in range(1000)]
        call("POST", f"{project}/runs", {"runs": runs}, 201)
    refusal = call("POST", f"{project}/runs", {"runs": [run("extra", [1], [1])]}, 409)
    assert refusal["code"] == "too_many_runs"
    [extra] = call("POST", f"{add_project()}/runs", {"runs": [run("extra", [1], [1])]}, 201)["ids"]
    assert call("POST", f"{project}/runs/copy", {"run": extra}, 409)["code"] == "too_many_runs"
    assert count(project, "true") == 10_000

    # Its seasons can be changed, and it can be deleted, while its runs are being corrected.
    call("PUT", f"{project}/observations/pr", series(1981, [2, 3]), 204)
    wait_for(lambda: count(project, "status = 'corrected'") >= 100)
    seasons = [[month] for month in range(1, 13)]
    call("PUT", f"{project}/observations/pr/seasons", {"seasons": seasons}, 204)
    wait_for(lambda: count(project, "status = 'uncovered'") >= 100)
    call("DELETE", project, status=204)


def run_checks(*checks):
    global token
    random.seed(1)
    server = subprocess.Popen([os.environ["PROGRAM"]])
    try:
        wait_for(is_up)
        token = call("POST", "/join", {"name": "ann", "password": "ann's long password"})["token"]
        for check in checks:
            check()
    finally:
        server.terminate()
        server.wait()


if __name__ == "__main__":
    run_checks(check_largest_batch, check_largest_seasons, check_one_too_many, check_fullest_project)
