"""Runs the built server for a script, and calls it as the page would."""
import contextlib
import http.client
import json
import os
import subprocess
import time
import uuid

PORT = int(os.environ["PORT"])
SITE = f"http://127.0.0.1:{PORT}"
ADMIN = {"email": "admin@example.com", "password": "a-long-password"}


class Client:
    def __init__(self, cookie=""):
        self.connection = http.client.HTTPConnection("127.0.0.1", PORT, timeout=60)
        self.cookie = cookie

    def call(self, export, **arguments):
        headers = {
            "Content-Type": "application/json",
            "Cookie": self.cookie,
            "Idempotency-Key": str(uuid.uuid4()),
            "Origin": SITE,
        }
        self.connection.request("POST", f"/_calls/{export}", json.dumps(arguments), headers)
        reply = self.connection.getresponse()
        body = reply.read()
        assert reply.status < 300, f"{export}: {reply.status} {body[:300]}"
        self.cookie = (reply.getheader("Set-Cookie") or self.cookie).split(";")[0]
        return json.loads(body) if body else None


def sign_in():
    for _ in range(300):
        try:
            admin = Client()
            admin.call("account/sign_in", **ADMIN)
            return admin
        except ConnectionError:
            time.sleep(0.1)
    raise SystemExit("the server didn't start")


@contextlib.contextmanager
def running_server():
    settings = {"ADMIN_EMAIL": ADMIN["email"], "ADMIN_PASSWORD": ADMIN["password"]}
    server = subprocess.Popen(
        [os.environ["PROGRAM"]], env=os.environ | settings, stderr=subprocess.DEVNULL
    )
    try:
        yield
    finally:
        server.terminate()
        server.wait()


def point(row, column, corner=(0, 0), spacing=10):
    """A point of a grid, counted from its south-west corner."""
    return {"north": corner[0] + row * spacing, "east": corner[1] + column * spacing}


def start_project(admin, shape, corner=(0, 0), spacing=10, largest_offset=0):
    """Starts a rectangular project of so many rows and columns, and returns its id."""
    top, last = shape[0] - 1, shape[1] - 1
    limits = [point(*at, corner, spacing) for at in [(0, 0), (top, 0), (top, last), (0, last)]]
    grid = {"datum": limits[0], "spacing": spacing}
    plan = {"grid": grid, "limits": limits, "largest_offset": largest_offset}
    return admin.call("projects/create", wanted={"details": {"name": "Large"}, "plan": plan})


def report(client, project, hole, outcome, **details):
    client.call("holes/report", project_id=project, point=hole, finding={"outcome": outcome} | details)
