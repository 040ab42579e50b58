#!/usr/bin/env python3
"""Sends several of the largest pushes at once to a built server that has 1 GB of memory."""
import sys

sys.dont_write_bytecode = True
from held import BUSY, in_background, large_push, server

BODIES = [large_push(f"M{n}") for n in range(4)]


def check_saved_or_refused(owner, pushes):
    """`pushes` has the futures of each project's. Those that were refused have to have saved nothing."""
    for project, futures in pushes.items():
        outcomes = [future.result().outcome() for future in futures]
        assert set(outcomes) <= {201, BUSY}, outcomes
        large = owner.call("GET", f"{project}/runs?filter=model!%3D%22first%22")["total"]
        assert large == 75 * outcomes.count(201), (large, outcomes)


def check_idle_projects(ann, count):
    pushes = {ann.add_empty_project(): [] for _ in range(count)}
    for project, futures in pushes.items():
        futures.append(in_background(ann.send, "POST", f"{project}/runs", BODIES[0]))
    check_saved_or_refused(ann, pushes)

    refused = [project for project, [future] in pushes.items() if future.result().status != 201]
    assert len(refused) <= count - 2
    for project in refused:
        ann.call("POST", f"{project}/runs", BODIES[0])


with server(STET_MEMORY="1G") as guest:
    ann, bo = (guest.sign_in("/join", name) for name in ["ann", "bo"])
    check_idle_projects(ann, 8)
