#!/usr/bin/env python3
"""Holds four projects of 300 long runs amid their corrections, and has another's run corrected."""
import contextlib
import sys
import time

sys.dont_write_bytecode = True
from held import TWELVE_SEASONS, in_background, large_push, locked, series, server, small_push, wait_until_held

PENDING = "runs?filter=status%3D%22pending%22&sort=-model"

with server() as guest:
    ann, bo = (guest.sign_in("/join", name) for name in ["ann", "bo"])
    baltic, _ = bo.add_project()
    projects = [ann.add_empty_project() for _ in range(4)]
    for batch in range(4):
        body = large_push(f"M{batch}")
        for project in projects:
            ann.call("POST", f"{project}/runs", body)

    changes = []
    with contextlib.ExitStack() as locks:
        for project in projects:
            ann.call("PUT", f"{project}/observations/tas", series(1990, [8, 21, 40]))
            time.sleep(1)
            last = ann.call("GET", f"{project}/{PENDING}")["items"][0]["id"]
            locks.enter_context(locked([last]))
            changes.append(in_background(ann.send, "PUT", f"{project}/observations/tas/seasons", TWELVE_SEASONS))
            wait_until_held(len(changes))

            [id] = bo.call("POST", f"{baltic}/runs", small_push(f"tiny{len(changes)}"))["ids"]
            assert bo.corrected_values(f"{baltic}/runs/{id}", within=5) == [14.5, 45]

    assert [change.result().status for change in changes] == [204] * 4
    deadline = time.monotonic() + 180
    while ann.call("GET", f"/{PENDING}")["total"]:
        assert time.monotonic() < deadline, "some runs stayed pending"
        time.sleep(1)
