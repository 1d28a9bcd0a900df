#!/usr/bin/env python3
"""Taps the map in Chromium with a finger that slips, as one in a glove does."""
import math
import sys
import time

sys.dont_write_bytecode = True
from large_maps import run_in_chromium
from largest import point
from lettering import PHONE, settle, start_project

# The middle of each hole that's in the frame, in pixels.
IN_VIEW = """(() => {
  const frame = document.querySelector('.frame').getBoundingClientRect();
  return Object.fromEntries([...document.querySelectorAll('.hole')].flatMap(hole => {
    const box = hole.firstElementChild.getBoundingClientRect();
    const [x, y] = [box.x + box.width / 2, box.y + box.height / 2];
    const isIn = frame.left < x && x < frame.right && frame.top < y && y < frame.bottom;
    return isIn ? [[hole.ariaLabel.split(':')[0], [x, y]]] : [];
  }));
})()"""


def press(tab, label):
    tab.run(f"""[...document.querySelectorAll('button')]
      .find(it => (it.ariaLabel ?? it.textContent) == "{label}").click()""")
    settle(tab)


def go_to(tab, hole):
    press(tab, hole)
    press(tab, "Close")


def open_map(tab, project):
    tab.open(f"/projects/{project}", PHONE, ".hole", touch=True)
    time.sleep(0.6)  # for its script


def drawing(tab):
    """Its left, top, right and bottom."""
    return tab.run("""(({left, top, right, bottom}) => [left, top, right, bottom])(
      document.querySelector('.drawing').getBoundingClientRect())""")


def touch(tab, event, *fingers, **more):
    points = [{"x": x, "y": y} for x, y in fingers]
    tab.send("Input.dispatchTouchEvent", type=f"touch{event}", touchPoints=points, **more)


def opened(tab):
    time.sleep(0.4)  # This is long enough that the next tap isn't a double one.
    hole = tab.run("document.querySelector('.hole-panel h2')?.textContent")
    if hole:
        press(tab, "Close")
    return hole


def tap_faults(tab, hole, start, slip):
    """The finger comes down on `hole` at `start`, and is gone in a twentieth of a second."""
    before, began = drawing(tab), time.time()
    touch(tab, "Start", start, timestamp=began)
    for step in (1, 2, 3, 4) if any(slip) else ():
        at = [start[axis] + slip[axis] * step / 4 for axis in (0, 1)]
        touch(tab, "Move", at, timestamp=began + 0.01 * step)
    touch(tab, "End", timestamp=began + 0.05)
    result, after = opened(tab), drawing(tab)
    what = f"a tap on {hole} that slips ({slip[0]:.0f}, {slip[1]:.0f})"
    if result != hole and (result or not any(slip)):
        yield f"{what} opens {result}"
    moved = max(math.dist(before[:2], after[:2]), math.dist(before[2:], after[2:]))
    if moved > math.hypot(*slip) + 1:
        yield f"{what} moves the map {moved:.0f} pixels"


def show_all_faults(tab):
    hidden = tab.run("document.querySelectorAll('.hole').length") - len(tab.run(IN_VIEW))
    if hidden and tab.run("""document.querySelector('[aria-label="Show all"]').ariaDisabled""") == "true":
        yield f"Show all is greyed out, though {hidden} holes are outside the frame"


def reported_faults(admin, tab):
    slips = [(0, 0), (11, 0), (0, -12), (-14, 14)]
    open_map(tab, admin.call("practice/create"))
    for slip in slips:
        go_to(tab, "N510 E610")
        yield from show_all_faults(tab)
        yield from tap_faults(tab, "N520 E590", tab.run(IN_VIEW)["N520 E590"], slip)

    large = start_project(admin, (0, 0), 10, (60, 60), (3, 3))
    for finds in (point(4, 3), point(3, 4)):
        admin.call("holes/report", project_id=large, point=finds, finding={"outcome": "finds"})
    for slip in slips:
        open_map(tab, large)
        yield from tap_faults(tab, "N50 E30", tab.run(IN_VIEW)["N50 E30"], slip)


def check(admin, tab):
    failures = [*reported_faults(admin, tab)]
    assert not failures, "\n".join(["the map isn't steady:", *failures])


if __name__ == "__main__":
    run_in_chromium(check)
