#!/usr/bin/env python3
"""Measures the map's lettering in Chromium, as a digger would see it."""
import itertools
import random
import sys
import time

sys.dont_write_bytecode = True
from helpers.browser import DESKTOP, PHONE, run_in_chromium
from helpers.server import point, report, start_project

# The south-west corner, the spacing, the rows and columns of holes, and the one that has finds.
PROJECTS = {
    "a corridor": ((0, 0), 10, (5, 300), (2, 150)),
    "a large square": ((0, 0), 10, (60, 60), (30, 30)),
    "a small square": ((460, 460), 10, (9, 9), (4, 4)),
    "the end of a tall strip in UTM": ((4_512_002.5, 512_002.5), 7.5, (400, 9), (5, 4)),
    "a field round zero": ((-75, -300), 15, (20, 45), (10, 22)),
}

# The lettering that shows in the frame, and the middle of each row and column of holes, in pixels
# from the frame's corner.
MEASURE = """(() => {
  const frame = document.querySelector('.frame'), whole = frame.getBoundingClientRect();
  const place = box => [box.left - whole.x, box.top - whole.y, box.right - whole.x, box.bottom - whole.y];
  const texts = [], lines = {}, walker = document.createTreeWalker(frame, NodeFilter.SHOW_TEXT);
  while (walker.nextNode()) {
    const element = walker.currentNode.parentElement, range = new Range();
    if (element.childElementCount || element.closest('.hole, .site-name')) continue;
    if (!walker.currentNode.data || !/^([EN]-?\\d|[\\d.]+ m|↑)/.test(element.textContent)) continue;
    range.selectNodeContents(element);
    const box = place(range.getBoundingClientRect()), matrix = element.getScreenCTM?.();
    const clips = [];
    for (let outer = element; frame.contains(outer); outer = outer.parentElement) {
      if (getComputedStyle(outer).overflow != 'visible') clips.push(place(outer.getBoundingClientRect()));
    }
    if (clips.some(clip => [0, 1].some(i => box[i + 2] <= clip[i] || box[i] >= clip[i + 2]))) continue;
    const isCut = clips.some(clip => [0, 1].some(i => box[i] < clip[i] || box[i + 2] > clip[i + 2]));
    const size = parseFloat(getComputedStyle(element).fontSize) * (matrix ? Math.hypot(matrix.a, matrix.b) : 1);
    const pressed = document.elementFromPoint(whole.x + (box[0] + box[2]) / 2, whole.y + (box[1] + box[3]) / 2);
    texts.push({text: element.textContent, box, size, isCut, takesPresses: !pressed?.closest('[aria-label=Map]')});
  }
  for (const hole of frame.querySelectorAll('.hole')) {
    const [north, east] = hole.ariaLabel.split(/[ :]/);
    if (north in lines && east in lines) continue;
    const box = place(hole.querySelector('.target').getBoundingClientRect());
    [lines[east], lines[north]] = [(box[0] + box[2]) / 2, (box[1] + box[3]) / 2];
  }
  const bar = frame.querySelector('.scale').previousElementSibling.getBoundingClientRect().width;
  return {frame: [whole.width, whole.height], texts, lines, bar};
})()"""


def zoom_in_fully(tab):
    width, was = """document.querySelector('.drawing').getBoundingClientRect().width""", None
    while (now := tab.run(width)) != was:
        was = now
        tab.press("Zoom in")


def mouse(tab, event, x, y):
    tab.send("Input.dispatchMouseEvent", type=f"mouse{event}", x=x, y=y, button="left", clickCount=1)


def move_at_random(tab, dice):
    for _ in range(dice.randint(1, 2)):
        tab.press("Zoom out")
    frame = tab.run("document.querySelector('.frame').getBoundingClientRect().toJSON()")
    start, end = [
        (frame["x"] + dice.uniform(0.1, 0.9) * frame["width"], frame["y"] + dice.uniform(0.1, 0.8) * frame["height"])
        for _ in range(2)
    ]
    mouse(tab, "Pressed", *start)
    mouse(tab, "Moved", *end)
    time.sleep(0.15)  # so that it isn't flung
    mouse(tab, "Released", *end)


def faults(tab, spacing, least=(0, 0)):
    """`least` is how many eastings and northings have to show."""
    tab.settle()
    tab.run("new Promise(done => setTimeout(done, 150))")  # The map is then at rest.
    seen = tab.run(MEASURE)
    frame, labels, lines = seen["frame"], seen["texts"], seen["lines"]
    for label in labels:
        if not 9 <= label["size"] <= 20:
            yield f"{label['text']} is {label['size']:.0f} pixels in size"
        if label["isCut"]:
            yield f"{label['text']} is cut off"
        if label["takesPresses"]:
            yield f"{label['text']} takes presses"
    for a, b in itertools.combinations(labels, 2):
        if all(a["box"][i] < b["box"][i + 2] and b["box"][i] < a["box"][i + 2] for i in (0, 1)):
            yield f"{a['text']} overlaps {b['text']}"

    for axis, letter in enumerate("EN"):
        named = {label["text"]: label["box"] for label in labels if label["text"][0] == letter}
        if len(named) < least[axis]:
            yield f"only {len(named)} labels begin with {letter}"
        for text, box in named.items():
            if abs((box[axis] + box[axis + 2]) / 2 - lines[text]) > 2 or box[3 - axis] > 30:
                yield f"{text} isn't where its line meets the frame"

        # A line that has room for its label is only skipped for one that's near.
        length = 9 * (1 + max(len(text) for text in lines if text[0] == letter))
        for text, at in lines.items():
            if text[0] == letter and 2 * length < at < frame[axis] - 2 * length:
                if not any(abs(lines[other] - at) < 2 * length for other in named):
                    yield f"there's no label near {text}"
                    break

    scales = [float(label["text"][:-2]) for label in labels if label["text"].endswith(" m")]
    columns = sorted(at for text, at in lines.items() if text[0] == "E")
    if not scales or not any(label["text"] == "↑ North" for label in labels):
        yield "the scale bar or the north arrow is out of sight"
    elif abs(seen["bar"] - scales[0] / spacing * (columns[1] - columns[0])) > 2:
        yield f"the scale bar isn't {scales[0]} m long"


def check(admin, tab):
    failures, dice = [], random.Random(1)
    for name, (corner, spacing, shape, finds) in PROJECTS.items():
        project = start_project(admin, shape, corner, spacing)
        report(admin, project, point(*finds, corner, spacing), "finds")
        for size in (PHONE, DESKTOP):
            where = f"{name} on a screen of {size}"
            tab.open(f"/projects/{project}", size, ".hole")
            failures += [f"{where}, as it opens: {fault}" for fault in faults(tab, spacing, (2, 1))]
            zoom_in_fully(tab)
            failures += [f"{where}, zoomed in: {fault}" for fault in faults(tab, spacing, (2, 1))]
            for move in range(3):
                move_at_random(tab, dice)
                failures += [f"{where}, move {move}: {fault}" for fault in faults(tab, spacing)]
    assert not failures, "\n".join(["the lettering is wrong:", *failures])


if __name__ == "__main__":
    run_in_chromium(check)
