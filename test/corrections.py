#!/usr/bin/env -S python3 -B
"""Holds four projects of 300 long runs amid their corrections, and has another's run corrected."""
import contextlib
import time

from bodies import TWELVE_SEASONS, large_push, series_in, small_push
from client import in_background, server, wait_for
from locks import locked, wait_until_held

PENDING = "runs?filter=status%3D%22pending%22&sort=-model"

with server(timeout=120) as guest:
    ann, bo = (guest.join(name) for name in ["ann", "bo"])
    baltic, _ = bo.add_project_with_run()
    projects = [ann.add_project() for _ in range(4)]
    for batch in range(4):
        body = large_push(f"M{batch}")
        for project in projects:
            ann.push(project, body)

    changes = []
    with contextlib.ExitStack() as locks:
        for project in projects:
            ann.call("PUT", f"{project}/observations/tas", series_in(1990, [8, 21, 40]))
            time.sleep(1)
            last = ann.call("GET", f"{project}/{PENDING}")["items"][0]["id"]
            locks.enter_context(locked([f"{project}/runs/{last}"]))
            changes.append(in_background(ann.send, "PUT", f"{project}/observations/tas/seasons", TWELVE_SEASONS))
            wait_until_held(len(changes))

            [tiny] = bo.push(baltic, small_push(f"tiny{len(changes)}"))
            assert bo.corrected_values(tiny, within=5) == [14.5, 45]

    assert [change.result().status for change in changes] == [204] * 4
    wait_for("the last pending run", lambda: ann.call("GET", f"/{PENDING}")["total"] == 0, within=180)
