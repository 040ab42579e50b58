#!/usr/bin/env -S python3 -B
"""Holds projects through one copy of the built server, and writes to them through another."""
import time

from bodies import TWELVE_SEASONS, series_in, small_push
from client import BUSY, id_of, in_background, server
from locks import locked, wait_until_held

NEW_OBSERVATIONS = series_in(1990, [9, 22, 41])


def choose_seasons(client, project):
    key = {"idempotency-key": f"seasons-{project[-8:]}"}
    return client.send("PUT", f"{project}/observations/tas/seasons", TWELVE_SEASONS, key)


def writes_to(project, run, original):
    return [
        ("PUT", f"{project}/observations/tas", series_in(1990, [1, 2, 3])),
        ("PUT", f"{project}/observations/tas/seasons", {"seasons": [[1], list(range(2, 13))]}),
        ("POST", f"{project}/runs", small_push("new")),
        ("POST", f"{project}/runs/copy", {"run": id_of(original)}),
        ("DELETE", run),
        ("POST", f"{project}/members", {"name": "cy", "role": "viewer"}),
        ("DELETE", project),
    ]


with server() as first, server(copy=1) as second:
    ann, _ = (first.join(name) for name in ["ann", "cy"])
    idle = ann.add_project()
    [original] = ann.push(idle, small_push("original"))

    # Each write has a project to itself, under each kind of change. Each copy holds half of them.
    held = [(*ann.add_project_with_run(), by_seasons, n) for by_seasons in [True, False] for n in range(7)]
    for _, run, *_ in held:
        assert ann.corrected_values(run) == [14.5, 45]

    with locked([run for _, run, *_ in held]):
        changes = [
            in_background(choose_seasons, ann, project)
            if by_seasons else
            in_background(ann.at(second).send, "PUT", f"{project}/observations/tas", NEW_OBSERVATIONS)
            for project, _, by_seasons, _ in held
        ]
        wait_until_held(len(held))
        writes = [
            in_background(ann.at(second if by_seasons else first).send, *writes_to(project, run, original)[n])
            for project, run, by_seasons, n in held
        ]
        writes.append(in_background(ann.at(second).send, "POST", "/logout"))
        writes.append(in_background(choose_seasons, ann.at(second), held[2][0]))  # as a script's retry
        time.sleep(0.5)
        for client in [ann, ann.at(second)]:
            assert client.push(idle, small_push(str(client.port)))
        assert not any(write.done() for write in writes), "a push to an idle project had to wait"

        for write in writes:
            reply = write.result(timeout=40)
            assert reply.outcome() == BUSY and 25 <= reply.seconds <= 31, reply

    assert [change.result().status for change in changes] == [204] * len(held)
    for project, run, by_seasons, _ in held:
        assert ann.corrected_values(run) == ([14.5, 45] if by_seasons else [15.5, 46])
        assert len(ann.call("GET", f"{project}/observations")["items"][0]["seasons"]) == (12 if by_seasons else 1)
        assert ann.call("GET", f"{project}/runs")["total"] == 1
        assert len(ann.call("GET", f"{project}/members")["items"]) == 1
