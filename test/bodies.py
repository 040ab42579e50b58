"""What the scripts upload."""
import json
import random

MAX_BODY = 32 << 20
MAX_VALUES = 200_000
TWELVE_SEASONS = {"seasons": [[month] for month in range(1, 13)]}


def encoded(body):
    return json.dumps(body, separators=(",", ":")).encode()


def series_in(year, values):
    """Dates every value the first day of the year."""
    return {"dates": [f"{year}-01-01"] * len(values), "values": values}


def scattered_from(first_year, values):
    """Dates the values at random, in 30 years of a 360-day calendar."""
    days = (random.randrange(30 * 360) for _ in values)
    dates = [f"{first_year + day // 360}-{day // 30 % 12 + 1:02}-{day % 30 + 1:02}" for day in days]
    return {"dates": dates, "values": values}


def rainfall(wet_share, mean):
    """Returns as many values as a series may have."""
    wet = lambda: round(random.expovariate(1 / mean), 2)
    return [wet() if random.random() < wet_share else 0 for _ in range(MAX_VALUES)]


def new_run(model, training, future, variable="tas", dated=series_in):
    return {
        "model": model, "scenario": "ssp245", "variable": variable,
        "period": {"first": 2041, "last": 2070},
        "training": dated(1981, training), "future": dated(2041, future),
    }


def rain_run(model, training, future):
    return new_run(model, training, future, "pr", scattered_from)


def small_push(model):
    return {"runs": [new_run(model, [10, 20, 30], [15, 35])]}


def large_push(name):
    """Returns 32 MB: 75 runs, each of 30 years' training values and as many future ones."""
    values = [round(100 + day * 7919 % 10_000 / 100, 2) for day in range(10_800)]
    return encoded({"runs": [new_run(f"{name}-{n:02}", values, values) for n in range(75)]})
