"""Opens the built server's page in Chromium for a script."""
import contextlib
import fcntl
import json
import os
import shutil
import subprocess
import sys
import tempfile
import time

from .server import SITE, running_server, sign_in

# The sizes of screens, in pixels.
PHONE = (390, 800)
DESKTOP = (1280, 900)


class Tab:
    """Drives Chromium by its debugging protocol, which it speaks on descriptors 3 and 4."""

    def __init__(self, chromium, profile, cookie):
        (commands, self.commands), (self.replies, replies) = os.pipe(), os.pipe()

        def connect():
            ends = [fcntl.fcntl(end, fcntl.F_DUPFD, 5) for end in (commands, replies)]
            os.dup2(ends[0], 3)
            os.dup2(ends[1], 4)

        flags = ["--headless", "--no-sandbox", "--remote-debugging-pipe", f"--user-data-dir={profile}"]
        self.process = subprocess.Popen(
            [chromium, *flags], preexec_fn=connect, close_fds=False, stderr=subprocess.DEVNULL
        )
        os.close(commands)
        os.close(replies)
        self.cookie, self.unread, self.session, self.target = cookie, b"", {}, None

    def send(self, method, **params):
        command = {"id": 1, "method": method, "params": params} | self.session
        os.write(self.commands, json.dumps(command).encode() + b"\0")
        while True:
            while b"\0" not in self.unread:
                received = os.read(self.replies, 1 << 20)
                assert received, "Chromium has stopped"
                self.unread += received
            message, self.unread = self.unread.split(b"\0", 1)
            reply = json.loads(message)
            if "id" in reply:
                assert "result" in reply, f"{method}: {reply}"
                return reply["result"]

    def run(self, script):
        reply = self.send("Runtime.evaluate", expression=script, returnByValue=True, awaitPromise=True)
        assert "exceptionDetails" not in reply, f"{script}: {reply}"
        return reply["result"].get("value")

    def open(self, path, size, awaited=".record", touch=False):
        self.session, previous = {}, self.target
        self.target = self.send("Target.createTarget", url="about:blank")
        if previous:
            self.send("Target.closeTarget", **previous)
        self.session = self.send("Target.attachToTarget", **self.target, flatten=True)
        name, value = self.cookie.split("=", 1)
        self.send("Network.setCookie", name=name, value=value, url=SITE, secure=name[:2] == "__")
        self.send("Emulation.setTouchEmulationEnabled", enabled=touch)
        self.resize(size, touch)
        self.send("Page.navigate", url=SITE + path)
        self.wait_for(f"!!document.querySelector('{awaited}')")

    def wait_for(self, condition):
        for _ in range(1200):
            if self.run(condition):
                return
            time.sleep(0.05)
        raise SystemExit(f"this never came true at {self.run('location.href')}: {condition}")

    def settle(self):
        """Skips to the end of any zoom or slide."""
        for _ in range(2):
            time.sleep(0.03)
            self.run("document.getAnimations().forEach(it => it instanceof CSSTransition && it.finish())")

    def press(self, label):
        self.run(f"""[...document.querySelectorAll('button')]
          .find(it => (it.ariaLabel ?? it.textContent) == "{label}").click()""")
        self.settle()

    def resize(self, size, touch):
        metrics = {"width": size[0], "height": size[1], "deviceScaleFactor": 1, "mobile": touch}
        self.send("Emulation.setDeviceMetricsOverride", **metrics)

    def close(self):
        self.session = {}
        self.send("Browser.close")
        self.process.wait()


def run_in_chromium(check):
    """Starts the server and Chromium, and calls `check` with the admin's client and their tab."""
    chromium = os.environ.get("CHROME_PATH") or shutil.which("chromium")
    if not chromium:
        with open(os.environ["SKIP_FILE"], "w") as reason:
            reason.write("Chromium isn't on the PATH or at CHROME_PATH")
        sys.exit()
    with running_server(), tempfile.TemporaryDirectory(ignore_cleanup_errors=True) as profile:
        admin = sign_in()
        with contextlib.closing(Tab(chromium, profile, admin.cookie)) as tab:
            check(admin, tab)
