#!/usr/bin/env python3
"""Looks at large maps in Chromium, since a page test can't see what's painted over what."""
import contextlib
import fcntl
import json
import os
import shutil
import subprocess
import sys
import tempfile
import time

sys.dont_write_bytecode = True
from largest import ADMIN, PORT, point, sign_in

SITE = f"http://127.0.0.1:{PORT}"
PHONE = (390, 1400)  # This is tall so that the hole's panel doesn't cover the map.
DESKTOP = (1280, 900)
SHAPES = [(5, 5), (30, 30), (100, 100), (5, 300), (1000, 5)]  # rows and columns


class Tab:
    """Drives Chromium by its debugging protocol, which it speaks on descriptors 3 and 4."""

    def __init__(self, chromium, profile, cookie):
        (commands, self.commands), (self.replies, replies) = os.pipe(), os.pipe()

        def connect():
            ends = [fcntl.fcntl(end, fcntl.F_DUPFD, 5) for end in (commands, replies)]
            os.dup2(ends[0], 3)
            os.dup2(ends[1], 4)

        flags = ["--headless", "--no-sandbox", "--remote-debugging-pipe", f"--user-data-dir={profile}"]
        self.process = subprocess.Popen(
            [chromium, *flags], preexec_fn=connect, close_fds=False, stderr=subprocess.DEVNULL
        )
        os.close(commands)
        os.close(replies)
        self.cookie, self.unread, self.session, self.target = cookie, b"", {}, None

    def send(self, method, **params):
        command = {"id": 1, "method": method, "params": params} | self.session
        os.write(self.commands, json.dumps(command).encode() + b"\0")
        while True:
            while b"\0" not in self.unread:
                received = os.read(self.replies, 1 << 20)
                assert received, "Chromium has stopped"
                self.unread += received
            message, self.unread = self.unread.split(b"\0", 1)
            reply = json.loads(message)
            if "id" in reply:
                assert "result" in reply, f"{method}: {reply}"
                return reply["result"]

    def run(self, script):
        reply = self.send("Runtime.evaluate", expression=script, returnByValue=True, awaitPromise=True)
        assert "exceptionDetails" not in reply, f"{script}: {reply}"
        return reply["result"].get("value")

    def open(self, path, size, awaited=".record", touch=False):
        self.session, previous = {}, self.target
        self.target = self.send("Target.createTarget", url="about:blank")
        if previous:
            self.send("Target.closeTarget", **previous)
        self.session = self.send("Target.attachToTarget", **self.target, flatten=True)
        name, value = self.cookie.split("=", 1)
        self.send("Network.setCookie", name=name, value=value, url=SITE, secure=name[:2] == "__")
        self.send("Emulation.setTouchEmulationEnabled", enabled=touch)
        self.resize(size, touch)
        self.send("Page.navigate", url=SITE + path)
        for _ in range(600):
            if self.run(f"!!document.querySelector('{awaited}')"):
                return
            time.sleep(0.1)
        raise SystemExit(f"{path} didn't open")

    def resize(self, size, touch):
        metrics = {"width": size[0], "height": size[1], "deviceScaleFactor": 1, "mobile": touch}
        self.send("Emulation.setDeviceMetricsOverride", **metrics)

    def close(self):
        self.session = {}
        self.send("Browser.close")
        self.process.wait()


# For the chosen hole and those round it, this lists whatever else is painted where its symbol is.
COVERED = """(() => {
  const style = document.head.appendChild(document.createElement('style'));
  style.sheet.insertRule('.drawing * { pointer-events: visiblePainted !important }');
  style.sheet.insertRule('.limits, .target { fill: none !important }');
  return %s.flatMap(label => {
    const hole = document.querySelector(`.hole[aria-label^="${label}:"]`);
    const box = hole.getBoundingClientRect();
    const parts = [[.5, .5], [.25, .5], [.75, .5], [.5, .25], [.5, .75]].flatMap(
      ([x, y]) => document.elementsFromPoint(box.x + x * box.width, box.y + y * box.height));
    if (!parts.some(part => hole.contains(part))) return [`${label} is out of sight`];
    const over = parts.filter(part => part.matches('.drawing *') && !hole.contains(part));
    return [...new Set(over)].map(part => `${label} by .${part.classList}`);
  });
})()"""


def start_project(admin, rows, columns):
    corners = [point(0, 0), point(rows - 1, 0), point(rows - 1, columns - 1), point(0, columns - 1)]
    plan = {"grid": {"datum": point(0, 0), "spacing": 10}, "limits": corners}
    project = admin.call("projects/create", wanted={"details": {"name": "Large"}, "plan": plan})
    admin.call("holes/report", project_id=project, point=point(2, 2), finding={"outcome": "empty"})
    return project


def covered(tab):
    time.sleep(0.5)  # for the zoom to settle
    labels = [f"N{north} E{east}" for north in (10, 20, 30) for east in (10, 20, 30)]
    return tab.run(COVERED % json.dumps(labels))


def check(admin, tab):
    failures = []
    for shape in SHAPES:
        project = start_project(admin, *shape)
        for size in (PHONE, DESKTOP):
            tab.open(f"/projects/{project}?north=20&east=20", size)
            for zoom in ("as it opens", "zoomed in"):
                if hidden := covered(tab):
                    failures.append(f"{shape} holes on a screen of {size}, {zoom}: {hidden}")
                tab.run("""document.querySelector('[aria-label="Zoom in"]').click()""")
    assert not failures, "\n".join(["these holes are covered:", *failures])


def run_in_chromium(check):
    chromium = os.environ.get("CHROME_PATH") or shutil.which("chromium")
    if not chromium:
        with open(os.environ["SKIP_FILE"], "w") as reason:
            reason.write("Chromium isn't on the PATH or at CHROME_PATH")
        sys.exit()
    settings = {"ADMIN_EMAIL": ADMIN["email"], "ADMIN_PASSWORD": ADMIN["password"]}
    server = subprocess.Popen(
        [os.environ["PROGRAM"]], env=os.environ | settings, stderr=subprocess.DEVNULL
    )
    try:
        admin = sign_in()
        with tempfile.TemporaryDirectory(ignore_cleanup_errors=True) as profile:
            with contextlib.closing(Tab(chromium, profile, admin.cookie)) as tab:
                check(admin, tab)
    finally:
        server.terminate()
        server.wait()


if __name__ == "__main__":
    run_in_chromium(check)
