#!/usr/bin/env python3
"""Checks that the maze is still drawn after the browser's graphics have been reset.

A reset wipes every canvas, including those that aren't on the page. A page test can't cause one,
so this drives Chromium over its debugging pipe, and has it crash its own GPU process.
"""
import sys

from chromium import run, skip

# Canvases are only lost if they're on a GPU, so these give Chromium one that's drawn in software.
FLAGS = """--window-size=800,600 --force-prefers-reduced-motion --use-gl=angle
    --use-angle=swiftshader --enable-unsafe-swiftshader --ignore-gpu-blocklist
    --enable-gpu-rasterization""".split()

# Reading the canvas itself could move it off the GPU, so this reads a copy.
SAMPLES = """(canvas => {
  const pen = new OffscreenCanvas(canvas.width, canvas.height).getContext("2d");
  pen.drawImage(canvas, 0, 0);
  return pen.getImageData(0, 0, canvas.width, canvas.height).data;
})(document.querySelector("canvas"))"""

# With reduced motion the demonstration holds still. Chromium may come back with another renderer,
# which shades the edges of shapes a little differently.
IS_DRAWN = f"(window.before = {SAMPLES}).some(sample => sample > 0)"
IS_AS_BEFORE = f"""{SAMPLES}.filter((sample, i) => Math.abs(sample - before[i]) > 64).length
  < before.length / 1000"""

WATCH_FOR_RESET = """document.querySelector("canvas")
  .addEventListener("contextrestored", () => window.wasReset = true)"""


def check(browser, url):
    tab = browser.open_tab(url)
    if not browser.becomes_true(tab, IS_DRAWN):
        sys.exit("The maze was never drawn.")
    browser.evaluate(tab, WATCH_FOR_RESET)
    browser.call("Browser.crashGpuProcess")
    if not browser.becomes_true(tab, "window.wasReset"):
        skip("This Chromium didn't lose its canvas.")
    if not browser.becomes_true(tab, IS_AS_BEFORE):
        sys.exit("The canvas doesn't show what it did before the reset.")


run(check, FLAGS)
