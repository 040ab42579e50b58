"""Sends a held project more writes than the built server has room for, and uses another meanwhile.

crowds.py and bursts.py each run half of this, so that the halves run side by side.
"""
import selectors
import time

from bodies import MAX_VALUES, TWELVE_SEASONS, encoded, new_run, series_in
from client import BUSY, PASSWORD, id_of, reply_on, server
from locks import locked

# With this memory the server runs 512 short requests and 3,072 long ones, and holds 256 MiB of bodies.
MEMORY = "1G"
CROWD = 3_500
MOST_UNANSWERED = 1_536  # twice a full queue
VALUE = 0.123456789


def push_of(model, size=1):
    return encoded({"runs": [new_run(model, [VALUE] * size, [VALUE] * size, "pr")]})


OBSERVATIONS = encoded(series_in(1990, [VALUE]))
LONGEST_RUN = push_of("large", MAX_VALUES)  # 10 MB


def add_shared_project(owners):
    project = owners["ann"].add_project()
    for name in ["cy", *owners]:
        owners["ann"].call("POST", f"{project}/members", {"name": name, "role": "owner"}, 204)
    return project


def set_up_writes(owners, original):
    """Returns a new project, its one run, and each kind of write to it, with the status of a repeat."""
    ann, path = owners["ann"], add_shared_project(owners)
    members = ann.call("GET", f"{path}/members")["items"]
    cy = next(member["id"] for member in members if member["name"] == "cy")
    [run] = ann.push(path, push_of("bulk"))
    ann.call("PUT", f"{path}/observations/pr", OBSERVATIONS)
    key = ann.call("POST", f"{path}/keys", {"label": "script", "password": PASSWORD})["id"]
    return path, run, {
        "observe": (("PUT", f"{path}/observations/tas", OBSERVATIONS), 204),
        "push": (("POST", f"{path}/runs", push_of("new")), 409),
        "copy_run": (("POST", f"{path}/runs/copy", encoded({"run": id_of(original)})), 409),
        "choose_seasons": (("PUT", f"{path}/observations/pr/seasons", encoded(TWELVE_SEASONS)), 204),
        "delete_run": (("DELETE", run), 404),
        "set_role": (("POST", f"{path}/members", encoded({"name": "cy", "role": "viewer"})), 204),
        "remove_member": (("DELETE", f"{path}/members/{cy}"), 404),
        "revoke_key": (("DELETE", f"{path}/keys/{key}"), 404),
        "delete_project": (("DELETE", path), 404),
        "large_push": (("POST", f"{path}/runs", LONGEST_RUN), 409),
    }


def send_paced(senders, write, size):
    """Keeps pace with the server's refusals, so that each of them has to come from the queue."""
    crowd = []
    with selectors.DefaultSelector() as unanswered:
        for n in range(size):
            if len(unanswered.get_map()) >= MOST_UNANSWERED:
                answered = unanswered.select(timeout=24)
                assert answered, "the server is holding more writes than a queue may"
                for key, _ in answered:
                    unanswered.unregister(key.fileobj)
            crowd.append(senders[n % len(senders)].start(*write))
            unanswered.register(crowd[-1], selectors.EVENT_READ)
    return crowd


def send_burst(senders, write, size, bystanders):
    """Connects first, and then sends all at once, with one of `bystanders` after every 25 writes.
    Those are requests and the statuses that they have to get."""
    connect = senders[0].connect
    crowd = [(connect(), senders[n % len(senders)].request(*write)) for n in range(size)]
    others = [(connect(), *bystanders[n % len(bystanders)]) for n in range(size // 25)]
    for n, (connection, sent) in enumerate(crowd):
        connection.sendall(sent)
        if n % 25 == 24:
            other, others_request, _ = others[n // 25]
            other.sendall(others_request)

    for connection, sent, status in others:
        reply = reply_on(connection)
        assert reply.status == status, ("another project wasn't served", sent.splitlines()[0], reply)
    return [connection for connection, _ in crowd]


def check_crowd(owners, original, kind, size, is_paced):
    ann, senders = owners["ann"], list(owners.values())
    held, bulk, writes = set_up_writes(owners, original)
    other, _, others_writes = set_up_writes({"ann": ann}, original)
    write, repeat_status = writes[kind]

    with locked([bulk]):
        change = ann.start("PUT", f"{held}/observations/pr", OBSERVATIONS)
        time.sleep(0.5)
        began = time.monotonic()
        if is_paced:
            crowd = send_paced(senders, write, size)
            if size <= MOST_UNANSWERED:
                time.sleep(1)  # A larger crowd has been refused by now, so its queue is full.
        else:
            crowd = send_burst(senders, write, size, [
                (ann.request("GET", f"{other}/runs"), 200),
                (ann.request(*others_writes["observe"][0]), 204),
                (ann.request(*others_writes["choose_seasons"][0]), 204),
            ])
        ann.call("GET", f"{other}/runs")
        beside = ann.send(*others_writes[kind][0])
        assert beside.status < 300, (kind, beside)
        assert time.monotonic() - began < 24, f"{kind} held up another project until it gave up"

    assert reply_on(change).status == 204
    # A burst can fill the server before its senders have been looked up. That 503 has no code.
    refusals = {BUSY} if is_paced else {BUSY, (503, None)}
    first, *repeats = sorted(reply.status for reply in map(reply_on, crowd) if reply.outcome() not in refusals)
    assert first < 300 and set(repeats) == {repeat_status}, (kind, first, set(repeats))
    assert len(repeats) >= size // 10, f"too few of {kind} were served"


def check_each_kind(is_paced):
    with server(STET_MEMORY=MEMORY) as guest:
        guest.join("cy")
        owners = {name: guest.join(name) for name in ["ann"] + [f"owner{n}" for n in range(90)]}
        [original] = owners["ann"].push(add_shared_project(owners), push_of("original"))
        *_, kinds = set_up_writes(owners, original)
        for kind in kinds:
            check_crowd(owners, original, kind, 40 if kind == "large_push" else CROWD, is_paced)
