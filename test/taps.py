#!/usr/bin/env python3
"""Taps the map in Chromium with a finger that slips, as one in a glove does."""
import math
import random
import sys
import time

sys.dont_write_bytecode = True
from helpers.browser import PHONE, run_in_chromium
from helpers.server import point, report, start_project

# The middle of each hole that's in the frame, in pixels.
IN_VIEW = """(() => {
  const frame = document.querySelector('.frame').getBoundingClientRect();
  return Object.fromEntries([...document.querySelectorAll('.hole')].flatMap(hole => {
    const box = hole.firstElementChild.getBoundingClientRect();
    const [x, y] = [box.x + box.width / 2, box.y + box.height / 2];
    const isIn = frame.left < x && x < frame.right && frame.top < y && y < frame.bottom;
    return isIn ? [[hole.ariaLabel.split(':')[0], [x, y]]] : [];
  }));
})()"""


def go_to(tab, hole):
    tab.press(hole)
    tab.press("Close")


def open_map(tab, project):
    tab.open(f"/projects/{project}", PHONE, ".hole", touch=True)
    # The server may have drawn it, so this waits for its script to start following changes.
    tab.wait_for("performance.getEntriesByType('resource').some(it => it.name.endsWith('/live'))")


def sides_of(tab, selector):
    box = tab.run(f"document.querySelector('{selector}').getBoundingClientRect().toJSON()")
    return [box[side] for side in ("left", "top", "right", "bottom")]


def touch(tab, event, *fingers, **more):
    points = [{"x": x, "y": y} for x, y in fingers]
    tab.send("Input.dispatchTouchEvent", type=f"touch{event}", touchPoints=points, **more)


def opened(tab):
    time.sleep(0.4)  # This is long enough that the next tap isn't a double one.
    hole = tab.run("document.querySelector('.hole-panel h2')?.textContent")
    if hole:
        tab.press("Close")
    return hole


def tap_faults(tab, hole, start, slip):
    """The finger comes down on `hole` at `start`, and is gone in a twentieth of a second."""
    before, began = sides_of(tab, ".drawing"), time.time()
    touch(tab, "Start", start, timestamp=began)
    for step in (1, 2, 3, 4) if any(slip) else ():
        at = [start[axis] + slip[axis] * step / 4 for axis in (0, 1)]
        touch(tab, "Move", at, timestamp=began + 0.01 * step)
    touch(tab, "End", timestamp=began + 0.05)
    result, after = opened(tab), sides_of(tab, ".drawing")
    what = f"a tap on {hole} that slips ({slip[0]:.0f}, {slip[1]:.0f})"
    if result != hole and (result or not any(slip)):
        yield f"{what} opens {result}"
    moved = max(math.dist(before[:2], after[:2]), math.dist(before[2:], after[2:]))
    if moved > math.hypot(*slip) + 1:
        yield f"{what} moves the map {moved:.0f} pixels"


def drag_faults(tab, start, drag):
    """The map follows the finger until an edge stops it. If it's all in view, the page may scroll."""

    def overhang():
        return [a - b for a, b in zip(sides_of(tab, ".drawing"), sides_of(tab, ".lettering"))]

    before = overhang()
    touch(tab, "Start", start)
    touch(tab, "Move", (start[0] + drag[0], start[1] + drag[1]))
    time.sleep(0.2)  # so that it isn't flung
    touch(tab, "End")
    for axis in (0, 1):
        back, on = -before[axis + 2], -before[axis]
        wanted = max(back, min(drag[axis], on)) if back < on else 0
        if abs((moved := overhang()[axis] - before[axis]) - wanted) > 1:
            yield f"a drag of {drag[axis]} moves the map {moved:.0f} pixels"


def show_all_faults(tab):
    hidden = tab.run("document.querySelectorAll('.hole').length") - len(tab.run(IN_VIEW))
    if hidden and tab.run("""document.querySelector('[aria-label="Show all"]').ariaDisabled""") == "true":
        yield f"Show all is greyed out, though {hidden} holes are outside the frame"


def reported_faults(admin, tab):
    slips = [(0, 0), (11, 0), (0, -12), (-14, 14)]
    open_map(tab, admin.call("practice/create"))
    for slip in slips:
        go_to(tab, "N510 E610")
        yield from show_all_faults(tab)
        yield from tap_faults(tab, "N520 E590", tab.run(IN_VIEW)["N520 E590"], slip)

    large = start_project(admin, (60, 60))
    for finds in (point(3, 3), point(4, 3), point(3, 4)):
        report(admin, large, finds, "finds")
    for slip in slips:
        open_map(tab, large)
        yield from tap_faults(tab, "N50 E30", tab.run(IN_VIEW)["N50 E30"], slip)


def any_hole(tab, dice):
    """A hole and somewhere on it. That's None, and bare paper, if a finger can't find one."""
    left, top, right, bottom = sides_of(tab, ".frame")
    for _ in range(50):
        x, y = dice.uniform(left + 10, right - 10), dice.uniform(top + 10, bottom - 70)
        # Within a pixel of the next hole, the browser may say that the finger is on either.
        labels = tab.run(f"""[[-1, -1], [-1, 1], [1, -1], [1, 1]].map(([dx, dy]) =>
          document.elementFromPoint({x} + dx, {y} + dy).closest('.hole')?.ariaLabel)""")
        if labels[0] and len(set(labels)) == 1:
            return labels[0].split(":")[0], (x, y)
    return None, (x, y)


def set_east_limit(admin, tab, project, east):
    saved = admin.call("projects/setup", project_id=project)
    limits = saved["plan"]["limits"]
    plan = saved["plan"] | {"limits": limits[:2] + [corner | {"east": east} for corner in limits[2:]]}
    change = {"was": saved, "now": saved | {"plan": plan}}
    admin.call("projects/change_setup", project_id=project, change=change)
    tab.wait_for(f"""!document.querySelector('.hole[aria-label^="N0 E{east + 10}:"]')""")


def drawn_faults(admin, tab, dice, shape, finds):
    """Each way of putting the map somewhere is followed by a tap anywhere on it."""
    project = start_project(admin, shape)
    report(admin, project, point(*finds), "finds")
    beside = f"N{finds[0] * 10} E{finds[1] * 10 + 10}"
    ways = {
        "opening": lambda: open_map(tab, project),
        "choosing a hole": lambda: go_to(tab, beside),
        "zooming": lambda: [tab.press("Zoom in") for _ in range(4)],
        "narrowing the limits": lambda: set_east_limit(admin, tab, project, finds[1] * 10 + 10),
        "showing all and choosing": lambda: (tab.press("Show all"), go_to(tab, beside)),
        "turning the screen": lambda: (tab.resize((740, 700), touch=True), tab.settle()),
    }
    for way, arrive in ways.items():
        arrive()
        angle, length = dice.uniform(0, math.tau), dice.choice([0, 11, 12, 13, 14, 17, 20])
        slip = (length * math.cos(angle), length * math.sin(angle))
        for fault in [*show_all_faults(tab), *tap_faults(tab, *any_hole(tab, dice), slip)]:
            yield f"on {shape} holes after {way}, {fault}"

    for drag in [(40, 30), (-40, -30)]:
        go_to(tab, beside)
        yield from (f"on {shape} holes, {fault}" for fault in drag_faults(tab, any_hole(tab, dice)[1], drag))

    # Whatever moves the map in mid-tap, no other hole may open.
    hole, start = any_hole(tab, dice)
    touch(tab, "Start", start)
    tab.press("Zoom in")
    touch(tab, "End")
    if (result := opened(tab)) not in (hole, None):
        yield f"on {shape} holes, a tap on {hole} while the map zooms opens {result}"


def check(admin, tab):
    failures, dice = [*reported_faults(admin, tab)], random.Random(1)
    for shape, finds in [((9, 9), (7, 6)), ((40, 40), (38, 20)), ((5, 100), (0, 1)), ((80, 6), (2, 3))]:
        failures += drawn_faults(admin, tab, dice, shape, finds)
    assert not failures, "\n".join(["the map isn't steady:", *failures])


if __name__ == "__main__":
    run_in_chromium(check)
