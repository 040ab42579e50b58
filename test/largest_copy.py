#!/usr/bin/env -S python3 -B
"""Copies the largest run on the built server, and compares the copy with a push of its upload."""
import random

from bodies import MAX_VALUES, rain_run, rainfall, scattered_from
from client import id_of, in_background, server


def add_copy(client, run, project):
    return f"{project}/runs/" + client.call("POST", f"{project}/runs/copy", {"run": id_of(run)})["id"]


random.seed(1)
with server(STET_MEMORY="1G") as guest:
    ann = guest.join("ann")
    source, project, twin = (ann.add_project() for _ in range(3))
    observed = scattered_from(1981, rainfall(0.4, 8))
    sent = rain_run("M", *([random.uniform(-1e9, 1e9) for _ in range(MAX_VALUES)] for _ in range(2)))
    [original], [pushed] = (ann.push(each, {"runs": [sent]}) for each in (source, twin))
    copied = add_copy(ann, original, project)

    # Each of these is a tiny request, and together they're more than the server's memory holds.
    others = [ann.add_project() for _ in range(40)]
    for copy in [in_background(add_copy, ann, original, other) for other in others]:
        copy.result()
    ann.call("DELETE", source)

    for each, run in [(project, copied), (twin, pushed)]:
        ann.call("PUT", f"{each}/observations/pr", observed)
        ann.wait_until_corrected(run)
        assert ann.count_runs(each, "status = 'corrected'") == 1
    for result in ["corrected.csv", "mapping", "monthly.csv"]:
        assert ann.call("GET", f"{copied}/{result}") == ann.call("GET", f"{pushed}/{result}"), result
