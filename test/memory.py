#!/usr/bin/env -S python3 -B
"""Sends several of the largest pushes at once to a built server that has 1 GB of memory."""
import time

from bodies import MAX_VALUES, encoded, large_push, new_run, series_in
from client import BUSY, in_background, server
from locks import locked, wait_until_held

BODIES = [large_push(f"M{n}") for n in range(4)]
LONGEST_SERIES = encoded(series_in(1990, [280 + n / 7 % 20 for n in range(MAX_VALUES)]))


def check_saved_or_refused(owner, pushes):
    """`pushes` has the futures of each project's. Those that were refused have to have saved nothing."""
    for project, futures in pushes.items():
        outcomes = [future.result().outcome() for future in futures]
        assert set(outcomes) <= {201, BUSY}, outcomes
        large = owner.count_runs(project, "model != 'first'")
        assert large == 75 * outcomes.count(201), (large, outcomes)


def check_idle_projects(ann, count):
    pushes = {ann.add_project(): [] for _ in range(count)}
    for project, futures in pushes.items():
        futures.append(in_background(ann.send, "POST", f"{project}/runs", BODIES[0]))
    check_saved_or_refused(ann, pushes)

    refused = [project for project, [future] in pushes.items() if future.result().status != 201]
    assert len(refused) <= count - 2
    for project in refused[:6]:
        ann.push(project, BODIES[0])


def check_beside_held_projects(ann, bo, count, pushes_to_each):
    """Each is held by the longest observations, whose body stays in memory too."""
    held = dict(ann.add_project_with_run() for _ in range(count))
    for run in held.values():
        ann.corrected_values(run)
    baltic = bo.add_project()
    bo.call("PUT", f"{baltic}/observations/pr", series_in(1990, [8, 21, 40]))
    [download] = bo.push(baltic, {"runs": [new_run("first", [10, 20, 30], [15] * 100_000, "pr")]})
    bo.corrected_values(download)

    with locked(held.values()):
        changes = [in_background(ann.send, "PUT", f"{project}/observations/tas", LONGEST_SERIES) for project in held]
        wait_until_held(count)
        pushes = {
            project: [in_background(ann.send, "POST", f"{project}/runs", body) for body in BODIES[:pushes_to_each]]
            for project in held
        }
        time.sleep(4)
        his = [in_background(bo.send, "POST", f"{baltic}/runs", body) for body in BODIES[:2]]
        assert [push.result().outcome() for push in his] == [201, 201]
        assert bo.corrected_values(download) == [14.5] * 100_000
        assert any(not push.done() for each in pushes.values() for push in each), "Baltic had to outwait them"

    assert [change.result().status for change in changes] == [204] * count
    check_saved_or_refused(ann, pushes)
    for project in held:
        ann.call("DELETE", project)


with server(timeout=120, STET_MEMORY="1G") as guest:
    ann, bo = (guest.join(name) for name in ["ann", "bo"])
    for count in [8, 20]:
        check_idle_projects(ann, count)
    for count, pushes_to_each in [(1, 4), (3, 4), (12, 1)]:
        check_beside_held_projects(ann, bo, count, pushes_to_each)
