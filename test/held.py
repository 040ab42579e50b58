"""Helpers for the scripts that hold projects on built servers. A held lock stands in for a large project."""
import contextlib
import http.client
import json
import os
import subprocess
import time
from collections import namedtuple
from concurrent.futures import ThreadPoolExecutor

PASSWORD = "a long password"
BUSY = (503, "project_busy")
TWELVE_SEASONS = {"seasons": [[month] for month in range(1, 13)]}
in_background = ThreadPoolExecutor(200).submit


class Reply(namedtuple("Reply", "status body seconds")):
    def outcome(self):
        return (self.status, self.body.get("code")) if self.status >= 400 else self.status


class Client(namedtuple("Client", "port token", defaults=[None])):
    def send(self, method, path, body=None, headers={}):
        if isinstance(body, dict):
            body = encoded(body)
        headers = {"content-type": "application/json", **headers}
        if self.token:
            headers["authorization"] = f"Bearer {self.token}"
        began = time.monotonic()
        with contextlib.closing(http.client.HTTPConnection("127.0.0.1", self.port, timeout=120)) as server:
            server.request(method, path, body, headers)
            reply = server.getresponse()
            text = reply.read().decode()
        is_json = "json" in reply.headers.get("content-type", "")
        return Reply(reply.status, json.loads(text) if is_json else text, time.monotonic() - began)

    def call(self, method, path, body=None):
        reply = self.send(method, path, body)
        assert reply.status < 300, (method, path, reply)
        return reply.body

    def sign_in(self, path, name):
        return Client(self.port, self.call("POST", path, {"name": name, "password": PASSWORD})["token"])

    def at(self, other):
        return self._replace(port=other.port)

    def add_empty_project(self):
        project = {"name": "Alps", "training_years": {"first": 1981, "last": 2010}}
        return "/projects/" + self.call("POST", "/projects", project)["id"]

    def add_project(self):
        """Returns the paths of a project that has observations, and of its one small run."""
        project = self.add_empty_project()
        self.call("PUT", f"{project}/observations/tas", series(1990, [8, 21, 40]))
        [id] = self.call("POST", f"{project}/runs", small_push("first"))["ids"]
        return project, f"{project}/runs/{id}"

    def corrected_values(self, run, within=30):
        deadline = time.monotonic() + within
        while self.call("GET", run)["status"] != "corrected":
            assert time.monotonic() < deadline, f"{run} wasn't corrected in {within} s"
            time.sleep(0.05)
        return [float(line.split(",")[2]) for line in self.call("GET", f"{run}/corrected.csv").split()[1:]]


def encoded(body):
    return json.dumps(body, separators=(",", ":")).encode()


def series(year, values):
    return {"dates": [f"{year}-01-01"] * len(values), "values": values}


def run_of(model, training, future):
    return {
        "model": model, "scenario": "ssp245", "variable": "tas",
        "period": {"first": 2041, "last": 2070},
        "training": series(1990, training), "future": series(2050, future),
    }


def small_push(model):
    return {"runs": [run_of(model, [10, 20, 30], [15, 35])]}


def large_push(name):
    """Returns 32 MB: 75 runs, each of 30 years' training values and as many future ones."""
    values = [round(100 + day * 7919 % 10_000 / 100, 2) for day in range(10_800)]
    return encoded({"runs": [run_of(f"{name}-{n:02}", values, values) for n in range(75)]})


@contextlib.contextmanager
def server(copy=0, **settings):
    """Starts a copy of the service, and gives a client of it who isn't signed in."""
    client = Client(int(os.environ["PORT"]) + copy)
    process = subprocess.Popen([os.environ["PROGRAM"]], env={**os.environ, "PORT": str(client.port), **settings})
    try:
        for _ in range(600):
            with contextlib.suppress(ConnectionError):
                client.send("GET", "/healthz")
                break
            time.sleep(0.1)
        yield client
    finally:
        process.terminate()
        process.wait()


@contextlib.contextmanager
def locked(runs):
    """Locks the runs that have these paths, so that no change to one of them can finish."""
    ids = ", ".join(f"'{run.split('/')[-1]}'" for run in runs)
    command = ["psql", "-qAt", os.environ["DATABASE_URL"]]
    with subprocess.Popen(command, stdin=subprocess.PIPE, stdout=subprocess.PIPE, text=True) as psql:
        lock = f"select count(*) from (select from run where id in ({ids}) for update) found"
        print(f"begin; {lock};", file=psql.stdin, flush=True)
        assert psql.stdout.readline() == f"{len(runs)}\n"
        yield


def wait_until_held(count):
    """Waits until this many changes have come to a run that `locked` has."""
    blocked = """
        select count(*) from pg_stat_activity
        where datname = current_database() and wait_event in ('transactionid', 'tuple')"""
    deadline = time.monotonic() + 20
    while int(subprocess.check_output(["psql", "-qAtc", blocked, os.environ["DATABASE_URL"]])) < count:
        assert time.monotonic() < deadline, f"fewer than {count} changes began"
        time.sleep(0.1)
