#!/usr/bin/env python3
"""Fills the largest project that's allowed through the built server, and reads it all back."""
import http.client
import json
import os
import subprocess
import time
import uuid
from concurrent.futures import ThreadPoolExecutor

PORT = int(os.environ["PORT"])
SIDE = 100
ADMIN = {"email": "admin@example.com", "password": "a-long-password"}


class Client:
    def __init__(self, cookie=""):
        self.connection = http.client.HTTPConnection("127.0.0.1", PORT, timeout=60)
        self.cookie = cookie

    def call(self, export, **arguments):
        headers = {
            "Content-Type": "application/json",
            "Cookie": self.cookie,
            "Idempotency-Key": str(uuid.uuid4()),
            "Origin": f"http://127.0.0.1:{PORT}",
        }
        self.connection.request("POST", f"/_calls/{export}", json.dumps(arguments), headers)
        reply = self.connection.getresponse()
        body = reply.read()
        assert reply.status < 300, f"{export}: {reply.status} {body[:300]}"
        self.cookie = (reply.getheader("Set-Cookie") or self.cookie).split(";")[0]
        return json.loads(body) if body else None


def sign_in():
    for _ in range(300):
        try:
            admin = Client()
            admin.call("account/sign_in", **ADMIN)
            return admin
        except ConnectionError:
            time.sleep(0.1)
    raise SystemExit("the server didn't start")


def point(row, column):
    return {"north": row * 10, "east": column * 10}


def has_finds(row, column):
    return (row - 50) ** 2 + (column - 50) ** 2 <= 20**2


def dig_row(cookie, project, row):
    digger = Client(cookie)
    for column in range(SIDE):
        finding = {"outcome": "finds" if has_finds(row, column) else "empty", "note": "x" * 500}
        finding["offset"] = {"direction": "west" if column else "east", "distance": 4.9}
        digger.call("holes/report", project_id=project, point=point(row, column), finding=finding)


def fill(admin):
    last = SIDE - 1
    corners = [point(0, 0), point(last, 0), point(last, last), point(0, last)]
    plan = {"grid": {"datum": point(0, 0), "spacing": 10}, "limits": corners, "largest_offset": 4.9}
    project = admin.call("projects/create", wanted={"details": {"name": "Largest"}, "plan": plan})
    with ThreadPoolExecutor(8) as crew:
        list(crew.map(lambda row: dig_row(admin.cookie, project, row), range(SIDE)))
    return project


def check(admin, project):
    markers = admin.call("boards/pooled", project_id=project)["markers"]
    finds = sum(has_finds(row, column) for row in range(SIDE) for column in range(SIDE))
    assert len(markers) == SIDE * SIDE
    assert sum(marker["outcome"] == "finds" for marker in markers) == finds
    assert all(marker["offset"] for marker in markers)
    lines = admin.call("log/lines", project_id=project)
    assert len(lines) == SIDE * SIDE
    assert {round(abs(float(it["dug_east"]) - float(it["east"])), 1) for it in lines} == {4.9}
    assert admin.call("review/queue", project_id=project) == []


if __name__ == "__main__":
    settings = {"ADMIN_EMAIL": ADMIN["email"], "ADMIN_PASSWORD": ADMIN["password"]}
    server = subprocess.Popen(
        [os.environ["PROGRAM"]], env=os.environ | settings, stderr=subprocess.DEVNULL
    )
    try:
        project = fill(sign_in())
        check(sign_in(), project)
    finally:
        server.terminate()
        server.wait()
