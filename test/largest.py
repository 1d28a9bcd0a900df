#!/usr/bin/env python3
"""Fills the largest allowed project through the built server, reads it back and moves its results."""
import http.client
import json
import os
import subprocess
import time
import uuid
from concurrent.futures import ThreadPoolExecutor

PORT = int(os.environ["PORT"])
SIDE = 100
ADMIN = {"email": "admin@example.com", "password": "a-long-password"}


class Client:
    def __init__(self, cookie=""):
        self.connection = http.client.HTTPConnection("127.0.0.1", PORT, timeout=60)
        self.cookie = cookie

    def call(self, export, **arguments):
        headers = {
            "Content-Type": "application/json",
            "Cookie": self.cookie,
            "Idempotency-Key": str(uuid.uuid4()),
            "Origin": f"http://127.0.0.1:{PORT}",
        }
        self.connection.request("POST", f"/_calls/{export}", json.dumps(arguments), headers)
        reply = self.connection.getresponse()
        body = reply.read()
        assert reply.status < 300, f"{export}: {reply.status} {body[:300]}"
        self.cookie = (reply.getheader("Set-Cookie") or self.cookie).split(";")[0]
        return json.loads(body) if body else None


def sign_in():
    for _ in range(300):
        try:
            admin = Client()
            admin.call("account/sign_in", **ADMIN)
            return admin
        except ConnectionError:
            time.sleep(0.1)
    raise SystemExit("the server didn't start")


def point(row, column):
    return {"north": row * 10, "east": column * 10}


def has_finds(row, column):
    return (row - 50) ** 2 + (column - 50) ** 2 <= 20**2


def dig_row(cookie, project, row):
    digger = Client(cookie)
    for column in range(SIDE):
        finding = {"outcome": "finds" if has_finds(row, column) else "empty", "note": "x" * 500}
        finding["offset"] = {"direction": "west" if column else "east", "distance": 4.9}
        digger.call("holes/report", project_id=project, point=point(row, column), finding=finding)


def fill(admin):
    last = SIDE - 1
    corners = [point(0, 0), point(last, 0), point(last, last), point(0, last)]
    plan = {"grid": {"datum": point(0, 0), "spacing": 10}, "limits": corners, "largest_offset": 4.9}
    project = admin.call("projects/create", wanted={"details": {"name": "Largest"}, "plan": plan})
    with ThreadPoolExecutor(8) as crew:
        list(crew.map(lambda row: dig_row(admin.cookie, project, row), range(SIDE)))
    return project


def check(admin, project):
    markers = admin.call("boards/pooled", project_id=project)["markers"]
    finds = sum(has_finds(row, column) for row in range(SIDE) for column in range(SIDE))
    assert len(markers) == SIDE * SIDE
    assert sum(marker["outcome"] == "finds" for marker in markers) == finds
    assert all(marker["offset"] for marker in markers)
    lines = admin.call("log/lines", project_id=project)
    assert len(lines) == SIDE * SIDE
    assert {round(abs(float(it["dug_east"]) - float(it["east"])), 1) for it in lines} == {4.9}
    assert admin.call("review/queue", project_id=project) == []


def shift_row(cookie, project, row):
    """Strikes out the row's eastern result, and moves each of the others one hole east."""
    director = Client(cookie)
    for column in reversed(range(SIDE)):
        seen = {"point": point(row, column), "revision": 1}
        result = {"project_id": project, "seen": seen, "report": 0}
        if column == SIDE - 1:
            director.call("review/decide", **result, verdict="struck_out", reason="Wrong flag")
        else:
            assert director.call("review/move", **result, to=point(row, column + 1)) == "counts"


def check_moves(admin, project):
    with ThreadPoolExecutor(8) as directors:
        list(directors.map(lambda row: shift_row(admin.cookie, project, row), range(SIDE)))
    lines = admin.call("log/lines", project_id=project)
    counted = [it for it in lines if it["standing"] == "On the map"]
    assert len(counted) == SIDE * (SIDE - 1) and len(lines) == SIDE * SIDE + len(counted)
    for line in counted:
        row, column = int(line["north"]) // 10, int(line["east"]) // 10 - 1
        assert line["decision"].startswith(f"Moved from N{row * 10} E{column * 10}, first reported")
        assert (line["outcome"] == "Finds") == has_finds(row, column) and line["note"] == "x" * 500


if __name__ == "__main__":
    settings = {"ADMIN_EMAIL": ADMIN["email"], "ADMIN_PASSWORD": ADMIN["password"]}
    server = subprocess.Popen(
        [os.environ["PROGRAM"]], env=os.environ | settings, stderr=subprocess.DEVNULL
    )
    try:
        project = fill(sign_in())
        check(sign_in(), project)
        check_moves(sign_in(), project)
    finally:
        server.terminate()
        server.wait()
