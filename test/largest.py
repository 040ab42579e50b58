#!/usr/bin/env -S python3 -B
"""Sends the largest series, batch and project through the built server, and checks the results."""
import bisect
import csv
import functools
import math
import random
from collections import Counter
from decimal import Decimal
from fractions import Fraction

from bodies import MAX_BODY, MAX_VALUES, TWELVE_SEASONS, encoded, rain_run, rainfall, scattered_from
from client import id_of, server, wait_for


def download(ann, run):
    rows = csv.DictReader(ann.call("GET", f"{run}/corrected.csv").splitlines())
    return [(row["date"], Decimal(row["raw"]), Decimal(row["corrected"])) for row in rows]


def rounded_down(number):
    return Fraction(math.floor(number * 10**9), 10**9)


def plain_quantiles(samples, count):
    ranked = [Fraction(str(sample)) for sample in sorted(samples)]
    for at in range(count):
        position = Fraction((len(ranked) - 1) * at, count - 1)
        low, high = (ranked[near(position)] for near in (math.floor, math.ceil))
        yield rounded_down(low + (high - low) * (position % 1))


def plain_correction(model, observed, value):
    """The table in README.md, in exact fractions."""
    above = bisect.bisect_right(model, value)
    tied = range(bisect.bisect_left(model, value), above)
    if tied:
        return observed[tied[(len(tied) - 1) // 2]]
    if value < model[0]:
        return value + observed[0] - model[0]
    if value > model[-1]:
        return value + observed[-1] - model[-1]
    part = (value - model[above - 1]) / (model[above] - model[above - 1])
    return rounded_down(observed[above - 1] + part * (observed[above] - observed[above - 1]))


def check_largest_batch(ann):
    project = ann.add_project()
    observed, training = rainfall(0.4, 8), rainfall(0.7, 3)
    future = rainfall(0.7, 5)[2:] + [-1e9, 1e9]
    ann.call("PUT", f"{project}/observations/pr", scattered_from(1981, observed))

    runs = [rain_run(f"M{n}", random.sample(training, MAX_VALUES), future) for n in range(4)]
    runs.append(rain_run("filler", training, future[:150_000]))
    assert 0.95 * MAX_BODY < len(encoded(runs)) < MAX_BODY
    paths = ann.push(project, {"runs": runs})
    wait_for("corrections", lambda: ann.count_runs(project, "status = 'corrected'") == len(runs))

    sheets = [download(ann, path) for path in paths[:2]]
    for sent, sheet in zip(runs, sheets):
        assert [date for date, _, _ in sheet] == sent["future"]["dates"], "a date left its value"
    pairs, reordered = ([(raw, corrected) for _, raw, corrected in sheet] for sheet in sheets)
    assert pairs == reordered, "the order of the samples changed the result"
    assert [float(raw) for raw, _ in pairs] == future

    quantiles = [list(plain_quantiles(samples, len(training))) for samples in (training, observed)]
    mapping = ann.call("GET", f"{paths[0]}/mapping")
    for side, expected in zip(["model", "observed"], quantiles):
        assert mapping[side] == [float(quantile) for quantile in expected], side
    for raw, corrected in set(pairs):
        assert Fraction(corrected) == plain_correction(*quantiles, Fraction(raw)), (raw, corrected)

    pairs.sort()
    assert all(a[1] <= b[1] for a, b in zip(pairs, pairs[1:])), "the output decreased"
    for end, is_beyond in [(min, Decimal.__lt__), (max, Decimal.__gt__)]:
        limit = Decimal(str(end(training)))
        offsets = {corrected - raw for raw, corrected in pairs if is_beyond(raw, limit)}
        assert offsets == {Decimal(str(end(observed))) - limit}, offsets


def dated_in(months, dates, values):
    return [value for date, value in zip(dates, values) if int(date[5:7]) in months]


def plain_mean(values):
    """`values` may repeat a great deal, so each different one is only converted once."""
    total = sum(Fraction(str(value)) * times for value, times in Counter(values).items())
    return rounded_down(total / len(values))


def check_largest_seasons(ann):
    project = ann.add_project()
    observed = scattered_from(1981, rainfall(0.4, 8))
    sent = rain_run("M", rainfall(0.7, 3), [-1e9, 1e9] + rainfall(0.7, 5)[2:])
    ann.call("PUT", f"{project}/observations/pr", observed)
    [run] = ann.push(project, {"runs": [sent]})
    seasons = [[1, 2, 12], [3], [4, 10], [5, 6, 7, 8, 9], [11]]
    ann.call("PUT", f"{project}/observations/pr/seasons", {"seasons": seasons[::-1]})
    wait_for("corrections", lambda: ann.count_runs(project, "status = 'corrected'") == 1)

    sheet = download(ann, run)
    assert [(date, float(raw)) for date, raw, _ in sheet] == list(zip(*sent["future"].values()))
    mappings = ann.call("GET", f"{run}/mapping")["seasons"]
    assert [mapping["months"] for mapping in mappings] == seasons
    _, *report = csv.reader(ann.call("GET", f"{run}/monthly.csv").splitlines())

    for months, mapping in zip(seasons, mappings):
        sides = [dated_in(months, **samples) for samples in (sent["training"], observed)]
        quantiles = [list(plain_quantiles(samples, len(sides[0]))) for samples in sides]
        for side, expected in zip(["model", "observed"], quantiles):
            assert mapping[side] == [float(quantile) for quantile in expected], (months, side)

        correct = functools.cache(lambda raw: plain_correction(*quantiles, Fraction(str(raw))))
        for raw, corrected in {row[1:] for row in sheet if int(row[0][5:7]) in months}:
            assert Fraction(corrected) == correct(raw), (months, raw, corrected)

        for month in months:
            real, past, future = (
                dated_in([month], **samples) for samples in (observed, sent["training"], sent["future"])
            )
            columns = [real, past, list(map(correct, past)), future, list(map(correct, future))]
            assert list(map(Fraction, report[month - 1])) == [month, *map(plain_mean, columns)], month


def check_one_too_many(ann):
    project = ann.add_project()
    ann.call("PUT", f"{project}/observations/pr", scattered_from(1981, [1] * (MAX_VALUES + 1)), 400)
    ann.call("POST", f"{project}/runs", {"runs": [rain_run(f"M{n}", [1], [1]) for n in range(1001)]}, 400)


def check_fullest_project(ann):
    project = ann.add_project()
    for batch in range(10):
        runs = [rain_run(f"M{batch}-{n}", [1, 2], [3]) for n in range(1000)]
        ann.push(project, {"runs": runs})
    refusal = ann.call("POST", f"{project}/runs", {"runs": [rain_run("extra", [1], [1])]}, 409)
    assert refusal["code"] == "too_many_runs"
    [extra] = ann.push(ann.add_project(), {"runs": [rain_run("extra", [1], [1])]})
    assert ann.call("POST", f"{project}/runs/copy", {"run": id_of(extra)}, 409)["code"] == "too_many_runs"
    assert ann.count_runs(project, "true") == 10_000

    # Its seasons can be changed, and it can be deleted, while its runs are being corrected.
    ann.call("PUT", f"{project}/observations/pr", scattered_from(1981, [2, 3]))
    wait_for("corrections", lambda: ann.count_runs(project, "status = 'corrected'") >= 100)
    ann.call("PUT", f"{project}/observations/pr/seasons", TWELVE_SEASONS)
    wait_for("uncovered runs", lambda: ann.count_runs(project, "status = 'uncovered'") >= 100)
    ann.call("DELETE", project)


random.seed(1)
with server() as guest:
    owner = guest.join("ann")
    for check in [check_largest_batch, check_largest_seasons, check_one_too_many, check_fullest_project]:
        check(owner)
