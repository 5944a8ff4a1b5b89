#!/usr/bin/env python3
"""Kills Chromium just after some changes, and checks that they're all there when it's reopened.

A page test can't do this, since its browser can't be killed.
"""
import functools
import http.server
import json
import os
import shutil
import signal
import subprocess
import sys
import tempfile
import threading
import time

CHROMIUM = os.environ.get("CHROME_PATH") or os.environ.get("CHROME") or shutil.which("chromium")

# Chromium takes commands on file 3 and answers on file 4.
WITH_PIPES = 'exec "$@" 3<&0 4>&1 </dev/null >/dev/null 2>&1'


class Browser:
    def __init__(self, profile, url):
        flags = ["--headless", "--remote-debugging-pipe", "--disable-background-networking"]
        if os.geteuid() == 0:
            flags.append("--no-sandbox")  # It won't start as root without this.
        self.process = subprocess.Popen(
            ["sh", "-c", WITH_PIPES, "sh", CHROMIUM, f"--user-data-dir={profile}", *flags],
            stdin=subprocess.PIPE, stdout=subprocess.PIPE, start_new_session=True,
        )
        self.url, self.session = url, {}

    def __enter__(self):
        target = self.call("Target.createTarget", url=self.url)["result"]
        self.session = self.call("Target.attachToTarget", flatten=True, **target)["result"]
        return self

    def __exit__(self, *_):
        os.killpg(self.process.pid, signal.SIGKILL)
        self.process.wait()

    def call(self, method, **params):
        command = {"id": 1, "method": method, "params": params, **self.session}
        self.process.stdin.write(json.dumps(command).encode() + b"\0")
        self.process.stdin.flush()
        while True:
            reply = json.loads(b"".join(iter(self.read_byte, b"\0")))
            if "id" in reply:
                return reply

    def read_byte(self):
        return self.process.stdout.read(1) or sys.exit("Chromium stopped.")

    def becomes_true(self, script):
        for _ in range(100):
            reply = self.call("Runtime.evaluate", expression=f"Boolean({script})")
            if reply.get("result", {}).get("result", {}).get("value") is True:
                return True
            time.sleep(0.2)
        return False

    def click(self, name):
        if not self.becomes_true(f"({control(name)}.click(), true)"):
            sys.exit(f"There's no control called {name}.")


def control(name):
    return f"""[...document.querySelectorAll("button, input, [role=menuitem]")].find(it =>
      it.checkVisibility() && (it.ariaLabel ?? it.textContent.trim()) == {json.dumps(name)})"""


def lost_changes(profile, url):
    with Browser(profile, url) as browser:
        for name in ["09-07 isn't there", "It's out on the Kitchen set", "Reverse the shot"]:
            browser.click(name)
        browser.click("Box 8 fetched")
        time.sleep(3)

    kept = {
        "the mark": control("09-03 isn't there") + " && !" + control("09-07 isn't there"),
        "the shot": control("Starting face: Overjoyed"),
        "the tick": control("Box 8 fetched") + ".checked",
    }
    with Browser(profile, url) as browser:
        lost = [change for change, script in kept.items() if not browser.becomes_true(script)]
    return [f"Killing the browser lost {change}." for change in lost]


class Site(http.server.SimpleHTTPRequestHandler):
    def log_message(self, *_):
        pass


def try_site(check):
    """Calls `check` with a new profile and the site's address, and fails with what it returns."""
    if not CHROMIUM:
        with open(os.environ["SKIP_FILE"], "w") as reason:
            reason.write("Chromium wasn't found.")
        return

    site = functools.partial(Site, directory=os.environ["SITE"])
    server = http.server.ThreadingHTTPServer(("127.0.0.1", 0), site)
    threading.Thread(target=server.serve_forever, daemon=True).start()
    with tempfile.TemporaryDirectory(ignore_cleanup_errors=True) as profile:
        problems = check(profile, f"http://127.0.0.1:{server.server_port}/")
    if problems:
        sys.exit("\n".join(problems))


if __name__ == "__main__":
    try_site(lost_changes)
