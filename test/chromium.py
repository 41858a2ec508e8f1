"""Lets the scripts here drive Chromium over its debugging pipe."""
import functools
import http.server
import itertools
import json
import os
import shutil
import signal
import subprocess
import sys
import tempfile
import threading
import time

FLAGS = "--headless --no-sandbox --disable-background-networking --remote-debugging-pipe".split()


class Browser:
    def __init__(self, program, profile, flags):
        # Chromium reads commands from descriptor 3, and answers on 4.
        self.process = subprocess.Popen(
            ["sh", "-c", 'exec "$@" 3<&0 4>&1 </dev/null >/dev/null 2>&1', "sh", program]
            + FLAGS
            + flags
            + [f"--user-data-dir={profile}"],
            stdin=subprocess.PIPE,
            stdout=subprocess.PIPE,
        )
        self.ids = itertools.count()

    def call(self, method, tab=None, **params):
        command = {"id": next(self.ids), "method": method, "params": params, **(tab or {})}
        self.process.stdin.write(json.dumps(command).encode() + b"\0")
        self.process.stdin.flush()
        while (message := self.next_message()).get("id") != command["id"]:
            pass
        return message.get("result", {})

    def next_message(self):
        message = bytearray()
        while (byte := self.process.stdout.read(1)) != b"\0":
            message += byte or sys.exit("Chromium has gone.")
        return json.loads(message)

    def open_tab(self, url):
        target = self.call("Target.createTarget", url=url)
        return self.call("Target.attachToTarget", flatten=True, **target)

    def evaluate(self, tab, script):
        answer = self.call("Runtime.evaluate", tab, expression=script, returnByValue=True)
        return answer.get("result", {}).get("value")

    def becomes_true(self, tab, script):
        for _ in range(40):
            if self.evaluate(tab, script):
                return True
            time.sleep(0.5)
        return False


def skip(reason):
    with open(os.environ["SKIP_FILE"], "w") as file:
        file.write(reason)
    sys.exit(0)


def run(check, flags):
    """Serves the built site, and calls `check` with a browser and the site's address."""
    signal.signal(signal.SIGALRM, lambda *_: sys.exit("Chromium stopped answering."))
    signal.alarm(180)
    program = os.environ.get("CHROME_PATH") or shutil.which("chromium") or skip("No Chromium.")
    files = functools.partial(http.server.SimpleHTTPRequestHandler, directory=os.environ["SITE"])
    server = http.server.ThreadingHTTPServer(("127.0.0.1", 0), files)
    threading.Thread(target=server.serve_forever, daemon=True).start()
    with tempfile.TemporaryDirectory(ignore_cleanup_errors=True) as profile:
        browser = Browser(program, profile, flags)
        try:
            check(browser, f"http://127.0.0.1:{server.server_port}/")
        finally:
            browser.process.terminate()
            browser.process.wait()
