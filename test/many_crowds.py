#!/usr/bin/env -S python3 -B
"""Fills the queues of several held projects on the built server, and uses another meanwhile."""
import time

from bodies import TWELVE_SEASONS, encoded, series_in, small_push
from client import BUSY, in_background, reply_on, server
from locks import locked, wait_until_held

# With 1 GB, each of these fits its project's queue, and together they're more than the 3,072 slots.
CROWD = 700


def check_crowds(ann, count, write_to, statuses):
    """The last five of `count` projects get a crowd. Only the first twelve can be held."""
    projects = dict(ann.add_project_with_run() for _ in range(count))
    baltic, _ = ann.add_project_with_run()
    for run in projects.values():
        ann.corrected_values(run)

    with locked(projects.values()):
        changes = [
            in_background(ann.send, "PUT", f"{project}/observations/tas/seasons", TWELVE_SEASONS)
            for project in list(projects)[:12]
        ]
        wait_until_held(len(changes))
        began = time.monotonic()
        crowd = [ann.start(*write_to(project)) for project in list(projects)[-5:] for _ in range(CROWD)]
        time.sleep(5)
        others = [in_background(ann.send, "POST", f"{baltic}/runs", small_push(f"M{n}")) for n in range(20)]
        assert [push.result().outcome() for push in others] == [201] * 20
        assert time.monotonic() - began < 24, "Baltic was held up until the crowds gave up"

    assert [change.result().status for change in changes] == [204] * len(changes)
    outcomes = [reply_on(connection).outcome() for connection in crowd]
    # A burst can fill the server before its senders have been looked up. That 503 has no code.
    served = [outcome for outcome in outcomes if outcome not in {BUSY, (503, None)}]
    assert set(served) == statuses and len(served) >= CROWD // 2, (set(served), len(served))


with server(STET_MEMORY="1G") as guest:
    ann = guest.join("ann")
    push, observations = encoded(small_push("new")), encoded(series_in(1990, [1]))
    check_crowds(ann, 5, lambda project: ("POST", f"{project}/runs", push), {201, (409, "duplicate_run")})
    check_crowds(ann, 17, lambda project: ("PUT", f"{project}/observations/pr", observations), {204})
