#!/usr/bin/env python3
"""Copies the largest run on the built server, and compares the copy with a push of its upload."""
import os
import random
import sys
from concurrent.futures import ThreadPoolExecutor

sys.dont_write_bytecode = True
from largest import MAX_VALUES, add_project, call, count, rainfall, run, run_checks, series, wait_for


def check_largest_copy():
    source, project, twin = add_project(), add_project(), add_project()
    observed = series(1981, rainfall(0.4, 8))
    sent = run("M", *([random.uniform(-1e9, 1e9) for _ in range(MAX_VALUES)] for _ in range(2)))
    original, pushed = (
        call("POST", f"{each}/runs", {"runs": [sent]}, 201)["ids"][0] for each in (source, twin)
    )
    copied = call("POST", f"{project}/runs/copy", {"run": original}, 201)["id"]

    # Each of these is a tiny request, and together they're more than the server's memory holds.
    others = [add_project() for _ in range(40)]
    with ThreadPoolExecutor(len(others)) as pool:
        list(pool.map(lambda other: call("POST", f"{other}/runs/copy", {"run": original}, 201), others))
    call("DELETE", source, status=204)

    for each in (project, twin):
        call("PUT", f"{each}/observations/pr", observed, 204)
        wait_for(lambda: count(each, "status = 'corrected'") == 1)
    for result in ["corrected.csv", "mapping", "monthly.csv"]:
        of_copy = call("GET", f"{project}/runs/{copied}/{result}")
        assert of_copy == call("GET", f"{twin}/runs/{pushed}/{result}"), result


os.environ["STET_MEMORY"] = "1G"
run_checks(check_largest_copy)
