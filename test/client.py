"""Starts the built server, and sends it requests. Projects and runs are named by their paths."""
import contextlib
import http.client
import json
import os
import resource
import socket
import subprocess
import time
import urllib.parse
from collections import namedtuple
from concurrent.futures import ThreadPoolExecutor

from bodies import encoded, series_in, small_push

PASSWORD = "a long password"
BUSY = (503, "project_busy")
SUCCESS = {"GET": 200, "POST": 201, "PUT": 204, "DELETE": 204}
in_background = ThreadPoolExecutor(200).submit


class Reply(namedtuple("Reply", "status body seconds", defaults=[None])):
    def outcome(self):
        return (self.status, self.body.get("code")) if self.status >= 400 else self.status


def reply_on(connection):
    """Waits for the reply, and closes the connection."""
    with connection, http.client.HTTPResponse(connection) as reply:
        reply.begin()
        text = reply.read().decode()
    is_json = "json" in reply.headers.get("content-type", "")
    return Reply(reply.status, json.loads(text) if is_json else text)


class Client(namedtuple("Client", "port timeout token", defaults=[None])):
    def connect(self):
        return socket.create_connection(("127.0.0.1", self.port), self.timeout)

    def request(self, method, path, body=b"", headers={}):
        """Returns the bytes to send. A body is a dict, or one that's already encoded."""
        if isinstance(body, dict):
            body = encoded(body)
        lines = [f"{method} {path} HTTP/1.1", f"host: 127.0.0.1:{self.port}"]
        lines += ["content-type: application/json", f"content-length: {len(body)}"]
        lines += [f"{name}: {value}" for name, value in headers.items()]
        if self.token:
            lines.append(f"authorization: Bearer {self.token}")
        return "\r\n".join([*lines, "", ""]).encode() + body

    def start(self, *request):
        """Sends a request, and returns its connection for `reply_on`."""
        connection = self.connect()
        connection.sendall(self.request(*request))
        return connection

    def send(self, *request):
        """Returns the reply, whatever it is, with how long it took."""
        began = time.monotonic()
        reply = reply_on(self.start(*request))
        return reply._replace(seconds=time.monotonic() - began)

    def call(self, method, path, body=b"", status=None):
        """Returns the reply's body. Its status has to be this one, or else the method's usual one."""
        reply = self.send(method, path, body)
        assert reply.status == (status or SUCCESS[method]), (method, path, str(reply)[:300])
        return reply.body

    def is_up(self):
        with contextlib.suppress(ConnectionError):
            self.call("GET", "/healthz")
            return True
        return False

    def join(self, name):
        joined = self.call("POST", "/join", {"name": name, "password": PASSWORD}, 200)
        return self._replace(token=joined["token"])

    def at(self, other):
        """Returns the same person, as a client of the other's copy of the service."""
        return self._replace(port=other.port)

    def add_project(self):
        project = {"name": "Alps", "training_years": {"first": 1981, "last": 2010}}
        return "/projects/" + self.call("POST", "/projects", project)["id"]

    def push(self, project, batch):
        return [f"{project}/runs/{id}" for id in self.call("POST", f"{project}/runs", batch)["ids"]]

    def add_project_with_run(self):
        """Returns a project that has observations of tas, and its one small run."""
        project = self.add_project()
        self.call("PUT", f"{project}/observations/tas", series_in(1990, [8, 21, 40]))
        [run] = self.push(project, small_push("first"))
        return project, run

    def count_runs(self, project, condition):
        return self.call("GET", f"{project}/runs?filter={urllib.parse.quote(condition)}")["total"]

    def wait_until_corrected(self, run, within=120):
        wait_for(f"{run} to be corrected", lambda: self.call("GET", run)["status"] == "corrected", within)

    def corrected_values(self, run, within=30):
        self.wait_until_corrected(run, within)
        return [float(line.split(",")[2]) for line in self.call("GET", f"{run}/corrected.csv").split()[1:]]


def id_of(path):
    return path.split("/")[-1]


def wait_for(what, is_done, within=120):
    deadline = time.monotonic() + within
    while not is_done():
        assert time.monotonic() < deadline, f"waited {within} s for {what}"
        time.sleep(0.1)


@contextlib.contextmanager
def server(copy=0, timeout=60, **settings):
    """Starts a copy of the service, and gives a client of it who isn't signed in."""
    _, most_files = resource.getrlimit(resource.RLIMIT_NOFILE)
    resource.setrlimit(resource.RLIMIT_NOFILE, (most_files, most_files))  # A crowd has thousands of sockets.

    guest = Client(int(os.environ["PORT"]) + copy, timeout)
    process = subprocess.Popen([os.environ["PROGRAM"]], env={**os.environ, "PORT": str(guest.port), **settings})
    try:
        wait_for("the server to start", guest.is_up)
        yield guest
    finally:
        process.terminate()
        process.wait()
