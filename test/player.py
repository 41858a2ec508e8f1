"""Plays the built site in Chromium, for the scripts that check what a page test can't."""
import json
import sys

import chromium

# A frame comes only when the script asks for it, so a slow machine plays the very same round.
STEP_FRAMES = """
  let now = 0, lastId = 0;
  const waiting = new Map();
  window.requestAnimationFrame = draw => (waiting.set(++lastId, draw), lastId);
  window.cancelAnimationFrame = id => waiting.delete(id);
  window.wantsFrame = () => waiting.size > 0;
  window.stepFrame = milliseconds => {
    const due = [...waiting.values()];
    waiting.clear();
    now += milliseconds;
    for (const draw of due) draw(now);
  };
"""

FRAMES_A_SECOND = 5


class Player:
    def __init__(self, browser, url, spy):
        self.browser = browser
        self.tab = browser.open_tab("about:blank")
        setup = f"localStorage.clear(); {{ {STEP_FRAMES} }} {{ {spy} }}"
        browser.call("Page.enable", self.tab)
        browser.call("Page.addScriptToEvaluateOnNewDocument", self.tab, source=setup)
        browser.call("Page.navigate", self.tab, url=url)
        self.wait(1)

    def read(self, script):
        return self.browser.evaluate(self.tab, script)

    def text(self, selector):
        return self.read(f"document.querySelector({json.dumps(selector)}).textContent")

    def wait(self, seconds):
        for _ in range(round(seconds * FRAMES_A_SECOND)):
            if not self.browser.becomes_true(self.tab, "window.wantsFrame?.()"):
                sys.exit("The page isn't asking for frames.")
            self.read(f"stepFrame({1000 / FRAMES_A_SECOND})")

    def hold(self, words, button):
        """Puts a mouse button down on the control whose text starts with these words."""
        self.point = self.read(f"""{{
          const {{ x, y, width, height }} = [...document.querySelectorAll("button, label")]
            .find(control => control.textContent.startsWith({json.dumps(words)}))
            .getBoundingClientRect();
          ({{ x: x + width / 2, y: y + height / 2 }})
        }}""") or sys.exit(f"No control says {words!r}.")
        self.send_mouse("mousePressed", button)

    def click(self, words):
        self.hold(words, "left")
        self.send_mouse("mouseReleased", "left")

    def type(self, label, text):
        self.click(label)
        self.browser.call("Input.insertText", self.tab, text=text)

    def retry_from(self, row):
        """Waits out the second, by the clock, in which the button does nothing."""
        self.browser.becomes_true(self.tab, "!document.querySelector('[aria-disabled=true]')")
        self.click(f"Retry from row {row}")

    def send_key(self, kind, key, place, modifiers=0):
        """`place` is the letter that a US keyboard has there, and `key` is what the layout gives."""
        event = {"type": kind, "key": key, "code": f"Key{place}", "modifiers": modifiers}
        self.browser.call("Input.dispatchKeyEvent", self.tab, **event)

    def press(self, key, place, modifiers=0):
        for kind in "keyDown", "keyUp":
            self.send_key(kind, key, place, modifiers)

    def use_phone(self, width, height):
        size = {"width": width, "height": height, "deviceScaleFactor": 1, "mobile": True}
        self.browser.call("Emulation.setDeviceMetricsOverride", self.tab, **size)
        self.browser.call("Emulation.setTouchEmulationEnabled", self.tab, enabled=True)

    def slide(self, *ways):
        """Puts a finger at the start of each way, slides them all to their ends, and lifts them."""
        for step in range(11):
            points = [
                {"id": id, "x": x + (to_x - x) * step / 10, "y": y + (to_y - y) * step / 10}
                for id, ((x, y), (to_x, to_y)) in enumerate(ways)
            ]
            self.send_touch("touchMove" if step else "touchStart", points)
        self.send_touch("touchEnd", [])

    def send_touch(self, kind, points):
        self.browser.call("Input.dispatchTouchEvent", self.tab, type=kind, touchPoints=points)

    def send_mouse(self, kind, button):
        event = {"type": kind, "button": button, "clickCount": 1, **self.point}
        self.browser.call("Input.dispatchMouseEvent", self.tab, **event)


def expect(found, wanted):
    if found != wanted:
        raise AssertionError(f"Expected {wanted!r}, but found {found!r}.")


def play(checks, spy=""):
    """Gives each check a fresh page. `spy` is JavaScript that runs before the page's own."""

    def check_all(browser, url):
        browser.call("Browser.setDownloadBehavior", behavior="deny")
        for check in checks:
            check(Player(browser, url, spy))

    chromium.run(check_all, ["--window-size=1000,1000"])
