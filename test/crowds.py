#!/usr/bin/env python3
"""Sends a busy project more writes than the built server has room for, and uses another meanwhile."""
import http.client
import json
import os
import resource
import selectors
import socket
import subprocess
import time
import urllib.parse

# With this memory the server runs 512 short requests and 3,072 long ones, and holds 256 MiB of bodies.
MEMORY = "1G"
CROWD = 3_500
MOST_UNANSWERED = 1_536  # twice a full queue
PASSWORD = "a long password"
SERVER = urllib.parse.urlparse(os.environ["URL"])


def encoded(body):
    return json.dumps(body, separators=(",", ":")).encode()


def connect():
    return socket.create_connection((SERVER.hostname, SERVER.port), timeout=60)


def request(token, method, path, body=b""):
    lines = [f"{method} {path} HTTP/1.1", f"host: {SERVER.netloc}"]
    lines += ["content-type: application/json", f"content-length: {len(body)}"]
    if token:
        lines.append(f"authorization: Bearer {token}")
    return "\r\n".join([*lines, "", ""]).encode() + body


def send(token, method, path, body=b""):
    connection = connect()
    connection.sendall(request(token, method, path, body))
    return connection


def reply_to(connection):
    with connection, http.client.HTTPResponse(connection) as reply:
        reply.begin()
        text = reply.read()
    return reply.status, json.loads(text) if text else {}


def call(token, method, path, body=b""):
    status, reply = reply_to(send(token, method, path, body))
    assert status < 300, (method, path, status, reply)
    return reply


def series(year, size=1):
    return {"dates": [f"{year}-01-01"] * size, "values": [0.123456789] * size}


def batch(model, size=1):
    return encoded({"runs": [{
        "model": model, "scenario": "ssp245", "variable": "pr",
        "period": {"first": 2041, "last": 2070},
        "training": series(1990, size), "future": series(2050, size),
    }]})


def add_empty_project(owners):
    project = {"name": "Alps", "training_years": {"first": 1981, "last": 2010}}
    path = "/projects/" + call(owners["ann"], "POST", "/projects", encoded(project))["id"]
    for name in ["cy", *owners]:
        call(owners["ann"], "POST", f"{path}/members", encoded({"name": name, "role": "owner"}))
    return path


def add_project(owners, original):
    """Returns its path, and each kind of write to it, with the status that a repeat of that gets."""
    path = add_empty_project(owners)
    members = call(owners["ann"], "GET", f"{path}/members")["items"]
    cy = next(member["id"] for member in members if member["name"] == "cy")
    run = call(owners["ann"], "POST", f"{path}/runs", batch("bulk"))["ids"][0]
    call(owners["ann"], "PUT", f"{path}/observations/pr", encoded(series(1990)))
    seasons = encoded({"seasons": [[month] for month in range(1, 13)]})
    new_key = encoded({"label": "script", "password": PASSWORD})
    key = call(owners["ann"], "POST", f"{path}/keys", new_key)["id"]
    return path, {
        "observe": (("PUT", f"{path}/observations/tas", encoded(series(1990))), 204),
        "push": (("POST", f"{path}/runs", batch("new")), 409),
        "copy_run": (("POST", f"{path}/runs/copy", encoded({"run": original})), 409),
        "choose_seasons": (("PUT", f"{path}/observations/pr/seasons", seasons), 204),
        "delete_run": (("DELETE", f"{path}/runs/{run}"), 404),
        "set_role": (("POST", f"{path}/members", encoded({"name": "cy", "role": "viewer"})), 204),
        "remove_member": (("DELETE", f"{path}/members/{cy}"), 404),
        "revoke_key": (("DELETE", f"{path}/keys/{key}"), 404),
        "delete_project": (("DELETE", path), 404),
        "large_push": (("POST", f"{path}/runs", LARGE_BATCH), 409),
    }


def hold_runs(project):
    """Locks the project's runs until the returned process's input is closed."""
    command = ["psql", "-qAt", os.environ["DATABASE_URL"]]
    psql = subprocess.Popen(command, stdin=subprocess.PIPE, stdout=subprocess.PIPE, text=True)
    id = project.split("/")[-1]
    print(f"begin; select 1 from run where project = '{id}' for update;", file=psql.stdin, flush=True)
    assert psql.stdout.readline() == "1\n"
    return psql


def send_paced(tokens, write, size):
    """Keeps pace with the server's refusals, so that each of them has to come from the queue."""
    crowd = []
    with selectors.DefaultSelector() as unanswered:
        for n in range(size):
            if len(unanswered.get_map()) >= MOST_UNANSWERED:
                answered = unanswered.select(timeout=24)
                assert answered, "the server is holding more writes than a queue may"
                for key, _ in answered:
                    unanswered.unregister(key.fileobj)
            crowd.append(send(tokens[n % len(tokens)], *write))
            unanswered.register(crowd[-1], selectors.EVENT_READ)
    return crowd


def send_burst(tokens, write, size, bystanders):
    """Connects first, and then sends all at once, with one of `bystanders` after every 25 writes.
    Those are requests and the statuses that they have to get."""
    crowd = [(connect(), request(tokens[n % len(tokens)], *write)) for n in range(size)]
    others = [(connect(), *bystanders[n % len(bystanders)]) for n in range(size // 25)]
    for n, (connection, sent) in enumerate(crowd):
        connection.sendall(sent)
        if n % 25 == 24:
            other, others_request, _ = others[n // 25]
            other.sendall(others_request)

    for connection, sent, status in others:
        reply = reply_to(connection)
        assert reply[0] == status, ("another project wasn't served", sent.splitlines()[0], reply)
    return [connection for connection, _ in crowd]


def check_crowd(owners, original, kind, size, is_paced):
    busy, writes = add_project(owners, original)
    other, others_writes = add_project({"ann": owners["ann"]}, original)
    write, repeat_status = writes[kind]
    tokens = list(owners.values())

    with hold_runs(busy):
        slow = send(tokens[0], "PUT", f"{busy}/observations/pr", encoded(series(1990)))
        time.sleep(0.5)
        began = time.monotonic()
        if is_paced:
            crowd = send_paced(tokens, write, size)
            if size <= MOST_UNANSWERED:
                time.sleep(1)  # A larger crowd has been refused by now, so its queue is full.
        else:
            crowd = send_burst(tokens, write, size, [
                (request(owners["ann"], "GET", f"{other}/runs"), 200),
                (request(owners["ann"], *others_writes["observe"][0]), 204),
                (request(owners["ann"], *others_writes["choose_seasons"][0]), 204),
            ])
        call(owners["ann"], "GET", f"{other}/runs")
        call(owners["ann"], *others_writes[kind][0])
        assert time.monotonic() - began < 24, f"{kind} held up another project until it gave up"

    assert reply_to(slow)[0] == 204
    # A burst can fill the server before its senders have been looked up. That 503 has no code.
    refusals = {(503, "project_busy")} if is_paced else {(503, "project_busy"), (503, None)}
    replies = [reply_to(connection) for connection in crowd]
    first, *repeats = sorted(
        status for status, reply in replies if (status, reply.get("code")) not in refusals
    )
    assert first < 300 and set(repeats) == {repeat_status}, (kind, first, set(repeats))
    assert len(repeats) >= size // 10, f"too few of {kind} were served"


def wait_until_up():
    for _ in range(600):
        try:
            return reply_to(send(None, "GET", "/runs"))
        except ConnectionError:
            time.sleep(0.1)


LARGE_BATCH = batch("large", 200_000)  # 10 MB


def check_each_kind(is_paced):
    _, most_files = resource.getrlimit(resource.RLIMIT_NOFILE)
    resource.setrlimit(resource.RLIMIT_NOFILE, (most_files, most_files))
    server = subprocess.Popen([os.environ["PROGRAM"]], env={**os.environ, "STET_MEMORY": MEMORY})
    try:
        wait_until_up()
        owners = {
            name: call(None, "POST", "/join", encoded({"name": name, "password": PASSWORD}))["token"]
            for name in ["ann", "cy"] + [f"owner{n}" for n in range(90)]
        }
        del owners["cy"]
        source = add_empty_project(owners)
        [original] = call(owners["ann"], "POST", f"{source}/runs", batch("original"))["ids"]
        for kind in add_project(owners, original)[1]:
            check_crowd(owners, original, kind, 40 if kind == "large_push" else CROWD, is_paced)
    finally:
        server.terminate()
        server.wait()


if __name__ == "__main__":
    check_each_kind(is_paced=True)  # bursts.py has the other half.
