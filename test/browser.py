"""Serves the built site, and drives Chromium on it. The checks in this folder import this."""
import functools
import http.server
import json
import os
import shutil
import signal
import subprocess
import sys
import tempfile
import threading
import time

CHROMIUM = os.environ.get("CHROME_PATH") or os.environ.get("CHROME") or shutil.which("chromium")

# Chromium takes commands on file 3 and answers on file 4.
WITH_PIPES = 'exec "$@" 3<&0 4>&1 </dev/null >/dev/null 2>&1'


class Browser:
    def __init__(self, profile, url):
        flags = ["--headless", "--remote-debugging-pipe", "--disable-background-networking"]
        if os.geteuid() == 0:
            flags.append("--no-sandbox")  # It won't start as root without this.
        self.process = subprocess.Popen(
            ["sh", "-c", WITH_PIPES, "sh", CHROMIUM, f"--user-data-dir={profile}", *flags],
            stdin=subprocess.PIPE, stdout=subprocess.PIPE, start_new_session=True,
        )
        self.url, self.session = url, {}

    def __enter__(self):
        target = self.call("Target.createTarget", url=self.url)["result"]
        self.session = self.call("Target.attachToTarget", flatten=True, **target)["result"]
        return self

    def __exit__(self, *_):
        os.killpg(self.process.pid, signal.SIGKILL)
        self.process.wait()

    def call(self, method, **params):
        command = {"id": 1, "method": method, "params": params, **self.session}
        self.process.stdin.write(json.dumps(command).encode() + b"\0")
        self.process.stdin.flush()
        while True:
            reply = json.loads(b"".join(iter(self.read_byte, b"\0")))
            if "id" in reply:
                return reply

    def read_byte(self):
        return self.process.stdout.read(1) or sys.exit("Chromium stopped.")

    def evaluate(self, script):
        return self.call("Runtime.evaluate", expression=script)["result"]["result"].get("value")

    def becomes_true(self, script):
        for _ in range(100):
            reply = self.call("Runtime.evaluate", expression=f"Boolean({script})")
            if reply.get("result", {}).get("result", {}).get("value") is True:
                return True
            time.sleep(0.2)
        return False

    def click(self, name):
        if not self.becomes_true(f"({control(name)}.click(), true)"):
            sys.exit(f"There's no control called {name}.")


def control(name):
    return f"""[...document.querySelectorAll("button, input, [role=menuitem]")].find(it =>
      it.checkVisibility() && (it.ariaLabel ?? it.textContent.trim()) == {json.dumps(name)})"""


class Site(http.server.SimpleHTTPRequestHandler):
    def log_message(self, *_):
        pass


def try_site(check):
    """Calls `check` with a new profile and the site's address, and fails with what it returns."""
    if not CHROMIUM:
        with open(os.environ["SKIP_FILE"], "w") as reason:
            reason.write("Chromium wasn't found.")
        return

    site = functools.partial(Site, directory=os.environ["SITE"])
    server = http.server.ThreadingHTTPServer(("127.0.0.1", 0), site)
    threading.Thread(target=server.serve_forever, daemon=True).start()
    with tempfile.TemporaryDirectory(ignore_cleanup_errors=True) as profile:
        problems = check(profile, f"http://127.0.0.1:{server.server_port}/")
    if problems:
        sys.exit("\n".join(problems))
