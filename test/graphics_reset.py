#!/usr/bin/env python3
"""Checks that the maze is still drawn after the browser's graphics have been reset.

A reset wipes every canvas, including those that aren't on the page. A page test can't cause one,
so this drives Chromium over its debugging pipe, and has it crash its own GPU process.
"""
import functools
import http.server
import itertools
import json
import os
import shutil
import signal
import subprocess
import sys
import tempfile
import threading
import time

# Canvases are only lost if they're on a GPU, so these give Chromium one that's drawn in software.
FLAGS = """--headless --no-sandbox --disable-background-networking --remote-debugging-pipe
    --window-size=800,600 --force-prefers-reduced-motion --use-gl=angle --use-angle=swiftshader
    --enable-unsafe-swiftshader --ignore-gpu-blocklist --enable-gpu-rasterization""".split()

# Reading the canvas itself could move it off the GPU, so this reads a copy.
SAMPLES = """(canvas => {
  const pen = new OffscreenCanvas(canvas.width, canvas.height).getContext("2d");
  pen.drawImage(canvas, 0, 0);
  return pen.getImageData(0, 0, canvas.width, canvas.height).data;
})(document.querySelector("canvas"))"""

# With reduced motion the demonstration holds still. Chromium may come back with another renderer,
# which shades the edges of shapes a little differently.
IS_DRAWN = f"(window.before = {SAMPLES}).some(sample => sample > 0)"
IS_AS_BEFORE = f"""{SAMPLES}.filter((sample, i) => Math.abs(sample - before[i]) > 64).length
  < before.length / 1000"""

WATCH_FOR_RESET = """document.querySelector("canvas")
  .addEventListener("contextrestored", () => window.wasReset = true)"""


class Browser:
    def __init__(self, program, profile):
        # Chromium reads commands from descriptor 3, and answers on 4.
        self.process = subprocess.Popen(
            ["sh", "-c", 'exec "$@" 3<&0 4>&1 </dev/null >/dev/null 2>&1', "sh", program]
            + FLAGS
            + [f"--user-data-dir={profile}"],
            stdin=subprocess.PIPE,
            stdout=subprocess.PIPE,
        )
        self.ids = itertools.count()

    def call(self, method, tab=None, **params):
        command = {"id": next(self.ids), "method": method, "params": params, **(tab or {})}
        self.process.stdin.write(json.dumps(command).encode() + b"\0")
        self.process.stdin.flush()
        while (message := self.next_message()).get("id") != command["id"]:
            pass
        return message.get("result", {})

    def next_message(self):
        message = bytearray()
        while (byte := self.process.stdout.read(1)) != b"\0":
            message += byte or sys.exit("Chromium has gone.")
        return json.loads(message)

    def open_tab(self, url):
        target = self.call("Target.createTarget", url=url)
        return self.call("Target.attachToTarget", flatten=True, **target)

    def evaluate(self, tab, script):
        return self.call("Runtime.evaluate", tab, expression=script).get("result", {}).get("value")

    def becomes_true(self, tab, script):
        for _ in range(40):
            if self.evaluate(tab, script):
                return True
            time.sleep(0.5)
        return False


def skip(reason):
    with open(os.environ["SKIP_FILE"], "w") as file:
        file.write(reason)
    sys.exit(0)


def check(browser, url):
    tab = browser.open_tab(url)
    if not browser.becomes_true(tab, IS_DRAWN):
        sys.exit("The maze was never drawn.")
    browser.evaluate(tab, WATCH_FOR_RESET)
    browser.call("Browser.crashGpuProcess")
    if not browser.becomes_true(tab, "window.wasReset"):
        skip("This Chromium didn't lose its canvas.")
    if not browser.becomes_true(tab, IS_AS_BEFORE):
        sys.exit("The canvas doesn't show what it did before the reset.")


def main():
    signal.signal(signal.SIGALRM, lambda *_: sys.exit("Chromium stopped answering."))
    signal.alarm(180)
    program = os.environ.get("CHROME_PATH") or shutil.which("chromium") or skip("No Chromium.")
    files = functools.partial(http.server.SimpleHTTPRequestHandler, directory=os.environ["SITE"])
    server = http.server.ThreadingHTTPServer(("127.0.0.1", 0), files)
    threading.Thread(target=server.serve_forever, daemon=True).start()
    with tempfile.TemporaryDirectory(ignore_cleanup_errors=True) as profile:
        browser = Browser(program, profile)
        try:
            check(browser, f"http://127.0.0.1:{server.server_port}/")
        finally:
            browser.process.terminate()
            browser.process.wait()


main()
