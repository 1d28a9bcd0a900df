#!/usr/bin/env python3
"""Fills the largest allowed project through the built server, reads it back and moves its results."""
import sys
from concurrent.futures import ThreadPoolExecutor

sys.dont_write_bytecode = True
from helpers.server import Client, point, report, running_server, sign_in, start_project

SIDE = 100


def has_finds(row, column):
    return (row - 50) ** 2 + (column - 50) ** 2 <= 20**2


def dig_row(cookie, project, row):
    digger = Client(cookie)
    for column in range(SIDE):
        outcome = "finds" if has_finds(row, column) else "empty"
        offset = {"direction": "west" if column else "east", "distance": 4.9}
        report(digger, project, point(row, column), outcome, note="x" * 500, offset=offset)


def fill(admin):
    project = start_project(admin, (SIDE, SIDE), largest_offset=4.9)
    with ThreadPoolExecutor(8) as crew:
        list(crew.map(lambda row: dig_row(admin.cookie, project, row), range(SIDE)))
    return project


def check(admin, project):
    markers = admin.call("boards/pooled", project_id=project)["markers"]
    finds = sum(has_finds(row, column) for row in range(SIDE) for column in range(SIDE))
    assert len(markers) == SIDE * SIDE
    assert sum(marker["outcome"] == "finds" for marker in markers) == finds
    assert all(marker["offset"] for marker in markers)
    lines = admin.call("log/lines", project_id=project)
    assert len(lines) == SIDE * SIDE
    assert {round(abs(float(it["dug_east"]) - float(it["east"])), 1) for it in lines} == {4.9}
    assert admin.call("review/queue", project_id=project) == []


def shift_row(cookie, project, row):
    """Strikes out the row's eastern result, and moves each of the others one hole east."""
    director = Client(cookie)
    for column in reversed(range(SIDE)):
        seen = {"point": point(row, column), "revision": 1}
        result = {"project_id": project, "seen": seen, "report": 0}
        if column == SIDE - 1:
            director.call("review/decide", **result, verdict="struck_out", reason="Wrong flag")
        else:
            assert director.call("review/move", **result, to=point(row, column + 1)) == "counts"


def check_moves(admin, project):
    with ThreadPoolExecutor(8) as directors:
        list(directors.map(lambda row: shift_row(admin.cookie, project, row), range(SIDE)))
    lines = admin.call("log/lines", project_id=project)
    counted = [it for it in lines if it["standing"] == "On the map"]
    assert len(counted) == SIDE * (SIDE - 1) and len(lines) == SIDE * SIDE + len(counted)
    for line in counted:
        row, column = int(line["north"]) // 10, int(line["east"]) // 10 - 1
        assert line["decision"].startswith(f"Moved from N{row * 10} E{column * 10}, first reported")
        assert (line["outcome"] == "Finds") == has_finds(row, column) and line["note"] == "x" * 500


if __name__ == "__main__":
    with running_server():
        project = fill(sign_in())
        check(sign_in(), project)
        check_moves(sign_in(), project)
