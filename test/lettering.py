#!/usr/bin/env python3
"""Measures the map's lettering in Chromium, as a digger would see it."""
import re
import sys
import time

sys.dont_write_bytecode = True
from large_maps import DESKTOP, run_in_chromium

PHONE = (390, 800)

# Each text that shows in the frame, apart from those on the sites, and the middle of each row and
# column of holes. They're in pixels from the frame's corner.
MEASURE = """(() => {
  const frame = document.querySelector('.frame'), whole = frame.getBoundingClientRect();
  const place = box => [box.left - whole.x, box.top - whole.y, box.right - whole.x, box.bottom - whole.y];
  const texts = [], lines = {}, walker = document.createTreeWalker(frame, NodeFilter.SHOW_TEXT);
  while (walker.nextNode()) {
    const element = walker.currentNode.parentElement, range = new Range();
    if (element.childElementCount || element.closest('.hole, .site-name')) continue;
    if (!walker.currentNode.data || !/^([EN]-?\\d|[\\d.]+ m|↑)/.test(element.textContent)) continue;
    range.selectNodeContents(element);
    const box = place(range.getBoundingClientRect()), matrix = element.getScreenCTM?.();
    if (box[2] <= 0 || box[3] <= 0 || box[0] >= whole.width || box[1] >= whole.height) continue;
    const size = parseFloat(getComputedStyle(element).fontSize) * (matrix ? Math.hypot(matrix.a, matrix.b) : 1);
    texts.push({text: element.textContent, box, size});
  }
  for (const hole of frame.querySelectorAll('.hole')) {
    const [north, east] = hole.ariaLabel.split(/[ :]/);
    if (north in lines && east in lines) continue;
    const box = place(hole.querySelector('.target').getBoundingClientRect());
    [lines[east], lines[north]] = [(box[0] + box[2]) / 2, (box[1] + box[3]) / 2];
  }
  return {frame: [whole.width, whole.height], texts, lines};
})()"""


def start_project(admin, north, east, finds):
    corners = [{"north": n, "east": e} for n, e in [(0, 0), (north, 0), (north, east), (0, east)]]
    plan = {"grid": {"datum": corners[0], "spacing": 10}, "limits": corners}
    project = admin.call("projects/create", wanted={"details": {"name": "Large"}, "plan": plan})
    point = {"north": finds[0], "east": finds[1]}
    admin.call("holes/report", project_id=project, point=point, finding={"outcome": "finds"})
    return project


def settle(tab):
    for _ in range(2):
        time.sleep(0.03)
        tab.run("document.getAnimations().forEach(it => it instanceof CSSTransition && it.finish())")


def zoom_in_fully(tab):
    width, was = """document.querySelector('.drawing').getBoundingClientRect().width""", None
    while (now := tab.run(width)) != was:
        was = now
        tab.run("""document.querySelector('[aria-label="Zoom in"]').click()""")
        settle(tab)


def faults(tab):
    settle(tab)
    seen = tab.run(MEASURE)
    width, height = seen["frame"]
    whole = []
    for label in seen["texts"]:
        text, (left, top, right, bottom) = label["text"], label["box"]
        if not 9 <= label["size"] <= 20:
            yield f"{text} is {label['size']:.0f} pixels in size"
        if re.match("[EN]", text):
            middle = (left + right) / 2 if text[0] == "E" else (top + bottom) / 2
            if abs(middle - seen["lines"][text]) > 2:
                yield f"{text} is out of line"
        if left >= 0 and top >= 0 and right <= width and bottom <= height:
            whole.append(text[0])
    if whole.count("E") < 2 or whole.count("N") < 1:
        yield f"{whole.count('E')} eastings and {whole.count('N')} northings are whole"


def check(admin, tab):
    failures = []
    for north, east, finds in [(40, 2990, (20, 1500)), (590, 590, (300, 300))]:
        project = start_project(admin, north, east, finds)
        for size in (PHONE, DESKTOP):
            where = f"N{north} E{east} on a screen of {size}"
            tab.open(f"/projects/{project}", size, ".hole")
            failures += [f"{where}, as it opens: {fault}" for fault in faults(tab)]
            zoom_in_fully(tab)
            failures += [f"{where}, zoomed in: {fault}" for fault in faults(tab)]
    assert not failures, "\n".join(["the lettering is wrong:", *failures])


if __name__ == "__main__":
    run_in_chromium(check)
