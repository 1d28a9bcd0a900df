#!/usr/bin/env python3
"""Looks at large maps in Chromium, since a page test can't see what's painted over what."""
import json
import sys
import time

sys.dont_write_bytecode = True
from helpers.browser import DESKTOP, run_in_chromium
from helpers.server import point, report, start_project

TALL_PHONE = (390, 1400)  # The hole's panel doesn't cover the map on this.
SHAPES = [(5, 5), (30, 30), (100, 100), (5, 300), (1000, 5)]  # rows and columns

# For the chosen hole and those round it, this lists whatever else is painted where its symbol is.
COVERED = """(() => {
  const style = document.head.appendChild(document.createElement('style'));
  style.sheet.insertRule('.drawing * { pointer-events: visiblePainted !important }');
  style.sheet.insertRule('.limits, .target { fill: none !important }');
  return %s.flatMap(label => {
    const hole = document.querySelector(`.hole[aria-label^="${label}:"]`);
    const box = hole.getBoundingClientRect();
    const parts = [[.5, .5], [.25, .5], [.75, .5], [.5, .25], [.5, .75]].flatMap(
      ([x, y]) => document.elementsFromPoint(box.x + x * box.width, box.y + y * box.height));
    if (!parts.some(part => hole.contains(part))) return [`${label} is out of sight`];
    const over = parts.filter(part => part.matches('.drawing *') && !hole.contains(part));
    return [...new Set(over)].map(part => `${label} by .${part.classList}`);
  });
})()"""


def covered(tab):
    time.sleep(0.5)  # for the zoom to settle
    labels = [f"N{north} E{east}" for north in (10, 20, 30) for east in (10, 20, 30)]
    return tab.run(COVERED % json.dumps(labels))


def check(admin, tab):
    failures = []
    for shape in SHAPES:
        project = start_project(admin, shape)
        report(admin, project, point(2, 2), "empty")
        for size in (TALL_PHONE, DESKTOP):
            tab.open(f"/projects/{project}?north=20&east=20", size)
            for zoom in ("as it opens", "zoomed in"):
                if hidden := covered(tab):
                    failures.append(f"{shape} holes on a screen of {size}, {zoom}: {hidden}")
                tab.press("Zoom in")
    assert not failures, "\n".join(["these holes are covered:", *failures])


if __name__ == "__main__":
    run_in_chromium(check)
