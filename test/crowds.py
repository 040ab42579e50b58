#!/usr/bin/env python3
"""Sends a busy project more writes than the built server has room for, and uses another meanwhile."""
import http.client
import json
import os
import resource
import selectors
import subprocess
import time
import urllib.parse

# With this memory the server runs 512 short requests and 3,072 long ones, and holds 256 MiB of bodies.
MEMORY = "1G"
CROWD = 3_500
MOST_UNANSWERED = 1_536  # twice a full queue
PASSWORD = "a long password"
ADDRESS = urllib.parse.urlparse(os.environ["URL"]).netloc


def encoded(body):
    return json.dumps(body, separators=(",", ":")).encode()


def send(token, method, path, body=None):
    connection = http.client.HTTPConnection(ADDRESS, timeout=60)
    headers = {"content-type": "application/json"}
    if token:
        headers["authorization"] = f"Bearer {token}"
    connection.request(method, path, body, headers)
    return connection


def reply_to(connection):
    reply = connection.getresponse()
    text = reply.read()
    connection.close()
    return reply.status, json.loads(text) if text else {}


def call(token, method, path, body=None):
    status, reply = reply_to(send(token, method, path, body))
    assert status < 300, (method, path, status, reply)
    return reply


def series(year, size=1):
    return {"dates": [f"{year}-01-01"] * size, "values": [0.123456789] * size}


def batch(model, size=1):
    return encoded({"runs": [{
        "model": model, "scenario": "ssp245", "variable": "pr",
        "period": {"first": 2041, "last": 2070},
        "training": series(1990, size), "future": series(2050, size),
    }]})


def add_project(owners):
    """Returns its path, and each kind of write to it, with the status that a repeat of that gets."""
    def post(path, body):
        return call(owners["ann"], "POST", path, encoded(body))

    years = {"first": 1981, "last": 2010}
    path = "/projects/" + post("/projects", {"name": "Alps", "training_years": years})["id"]
    for name in ["cy", *owners]:
        post(f"{path}/members", {"name": name, "role": "owner"})
    members = call(owners["ann"], "GET", f"{path}/members")["items"]
    cy = next(member["id"] for member in members if member["name"] == "cy")
    run = call(owners["ann"], "POST", f"{path}/runs", batch("bulk"))["ids"][0]
    call(owners["ann"], "PUT", f"{path}/observations/pr", encoded(series(1990)))
    seasons = encoded({"seasons": [[month] for month in range(1, 13)]})
    key = post(f"{path}/keys", {"label": "script", "password": PASSWORD})["id"]
    return path, {
        "observe": (("PUT", f"{path}/observations/tas", encoded(series(1990))), 204),
        "push": (("POST", f"{path}/runs", batch("new")), 409),
        "choose_seasons": (("PUT", f"{path}/observations/pr/seasons", seasons), 204),
        "delete_run": (("DELETE", f"{path}/runs/{run}"), 404),
        "set_role": (("POST", f"{path}/members", encoded({"name": "cy", "role": "viewer"})), 204),
        "remove_member": (("DELETE", f"{path}/members/{cy}"), 404),
        "revoke_key": (("DELETE", f"{path}/keys/{key}"), 404),
        "delete_project": (("DELETE", path), 404),
        "large_push": (("POST", f"{path}/runs", LARGE_BATCH), 409),
    }


def hold_runs(project):
    """Locks the project's runs until the returned process's input is closed."""
    command = ["psql", "-qAt", os.environ["DATABASE_URL"]]
    psql = subprocess.Popen(command, stdin=subprocess.PIPE, stdout=subprocess.PIPE, text=True)
    id = project.split("/")[-1]
    print(f"begin; select 1 from run where project = '{id}' for update;", file=psql.stdin, flush=True)
    assert psql.stdout.readline() == "1\n"
    return psql


def send_crowd(tokens, write, size):
    """Keeps pace with the server's refusals. A faster burst can fill its slots before the senders
    have been looked up, and the rest then get a plain 503 that's nothing to do with the queue."""
    crowd = []
    with selectors.DefaultSelector() as unanswered:
        for n in range(size):
            if len(unanswered.get_map()) >= MOST_UNANSWERED:
                answered = unanswered.select(timeout=24)
                assert answered, "the server is holding more writes than a queue may"
                for key, _ in answered:
                    unanswered.unregister(key.fileobj)
            crowd.append(send(tokens[n % len(tokens)], *write))
            unanswered.register(crowd[-1].sock, selectors.EVENT_READ)
    return crowd


def check_crowd(owners, kind, size):
    (busy, writes), (other, others_writes) = add_project(owners), add_project({"ann": owners["ann"]})
    write, repeat_status = writes[kind]
    tokens = list(owners.values())

    with hold_runs(busy):
        slow = send(tokens[0], "PUT", f"{busy}/observations/pr", encoded(series(1990)))
        time.sleep(0.5)
        began = time.monotonic()
        crowd = send_crowd(tokens, write, size)
        time.sleep(1)
        call(owners["ann"], "GET", f"{other}/runs")
        call(owners["ann"], *others_writes[kind][0])
        assert time.monotonic() - began < 24, f"{kind} held up another project until it gave up"

    assert reply_to(slow)[0] == 204
    replies = [reply_to(connection) for connection in crowd]
    first, *repeats = sorted(status for status, reply in replies if reply.get("code") != "project_busy")
    assert first < 300 and set(repeats) == {repeat_status}, (kind, first, set(repeats))
    assert len(repeats) >= size // 10, f"too few of {kind} were served"


def wait_until_up():
    for _ in range(600):
        try:
            return reply_to(send(None, "GET", "/runs"))
        except ConnectionError:
            time.sleep(0.1)


LARGE_BATCH = batch("large", 200_000)  # 10 MB

_, most_files = resource.getrlimit(resource.RLIMIT_NOFILE)
resource.setrlimit(resource.RLIMIT_NOFILE, (most_files, most_files))
server = subprocess.Popen([os.environ["PROGRAM"]], env={**os.environ, "STET_MEMORY": MEMORY})
try:
    wait_until_up()
    owners = {
        name: call(None, "POST", "/join", encoded({"name": name, "password": PASSWORD}))["token"]
        for name in ["ann", "cy"] + [f"owner{n}" for n in range(90)]
    }
    del owners["cy"]
    for kind in add_project(owners)[1]:
        check_crowd(owners, kind, 40 if kind == "large_push" else CROWD)
finally:
    server.terminate()
    server.wait()
