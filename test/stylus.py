#!/usr/bin/env python3
"""Draws on the built page in ways that a page test has no step for: with a stylus, with a mouse
whose release is never reported, and with several changes between two frames."""
import contextlib
import functools
import http.server
import json
import os
import shutil
import signal
import subprocess
import sys
import tempfile
import threading

# Steps run in the page, after this. Events that are sent with no wait between them all arrive in
# one frame.
HELPERS = """
  const find = selector => document.querySelector(selector)
  const until = async condition => {
    while (!condition()) await new Promise(requestAnimationFrame)
  }
  const onPaper = () => document.querySelectorAll(".ledger dd")[1]?.textContent
  const send = (type, x, y, pressure, pointerType = "pen", buttonState = {}) => {
    const page = find("#page").getBoundingClientRect()
    find("#desk").dispatchEvent(new PointerEvent(type, {
      bubbles: true, pointerId: 1, pointerType, pressure, buttons: pressure ? 1 : 0, ...buttonState,
      clientX: page.x + x * page.width / 800, clientY: page.y + y * page.height / 600,
    }))
  }
  const scrub = (left, top, right, bottom, pressure, pointerType) => {
    send("pointerdown", left, top, pressure, pointerType)
    for (let k = 1; k <= 20; k++) {
      send("pointermove", k % 2 ? right : left, top + (bottom - top) * k / 20, pressure, pointerType)
    }
    send("pointerup", left, bottom, 0, pointerType)
  }
  const slider = () => find("input[type=range]")
  const setPressure = pressure => {
    slider().value = pressure
    slider().dispatchEvent(new Event("input", { bubbles: true }))
  }
  const seen = {}
  const look = async (name, steps) => {
    const before = onPaper()
    steps()
    await until(() => onPaper() !== before)
    seen[name] = [slider().value, find(".verdict").textContent]
  }

  await until(() => onPaper())
"""

# The other scripts add these.
CARD_HELPERS = """
  const button = name => [...document.querySelectorAll("button")].find(
    it => (it.ariaLabel ?? it.textContent) === name
  )
  const heading = () => find(".case h2").textContent
  const drawn = () => new Promise(done => setTimeout(done))
  const draw = corners => {
    corners.forEach(([x, y], k) => send(k ? "pointermove" : "pointerdown", x, y, 0.5, "mouse"))
    send("pointerup", ...corners.at(-1), 0, "mouse")
  }
  const takePen = async () => {
    button("Pen").click()
    await until(() => find("#note"))
  }
  const finish = async () => {
    button("Pencil").click()
    await until(() => button("Edit"))
  }
"""

STEPS = """
  await look("a mouse", () => scrub(700, 560, 720, 570, 1, "mouse"))
  await look("a light stroke, and then a jab elsewhere", () => {
    scrub(40, 255, 310, 360, 0.55)
    send("pointerdown", 760, 90, 1)
    send("pointerup", 760, 90, 0)
    send("pointermove", 760, 170, 0)
  })
  await look("a mouse, after the jab", () => scrub(430, 430, 520, 470, 0.5, "mouse"))
  await look("a heavy stroke, and then a light touch that stays down", () => {
    scrub(270, 505, 340, 545, 0.95)
    send("pointerdown", 760, 130, 0.2)
  })
"""

# The pressure on the slider, and the card's verdict.
EXPECTED = {
    "a mouse": ["30", "0 of 7 recovered."],
    "a light stroke, and then a jab elsewhere": ["30", "1 of 7 recovered."],
    "a mouse, after the jab": ["30", "1 of 7 recovered."],
    "a heavy stroke, and then a light touch that stays down": [
        "4",
        "1 of 7 recovered. 1 crushed for good.",
    ],
}

# The first stroke runs through "Sell the watch.", and the last press is on "Sell".
FORCE_STEPS = """
  setPressure(80)
  await look("it lands lightly", () => send("pointerdown", 435, 402, 0.3))
  await look("it goes on at half force", () => send("pointermove", 700, 385, 0.5))
  await look("it lifts", () => {
    send("pointermove", 750, 382, 0.5)
    send("pointerup", 750, 382, 0)
  })
  await look("it lands at half force", () => send("pointerdown", 760, 90, 0.5))
  await look("it goes on lightly", () => send("pointermove", 760, 130, 0.3))
  await look("it presses in one place, and eases", () => {
    send("pointerup", 760, 130, 0)
    send("pointerdown", 470, 400, 0.2)
    send("pointermove", 470, 400, 0.9)
    send("pointermove", 470, 400, 0.2)
  })
"""

FORCE_EXPECTED = {
    "it lands lightly": ["9", "0 of 7 recovered."],
    "it goes on at half force": ["25", "0 of 7 recovered."],
    "it lifts": ["80", "0 of 7 recovered."],
    "it lands at half force": ["80", "0 of 7 recovered."],
    "it goes on lightly": ["9", "0 of 7 recovered."],
    "it presses in one place, and eases": ["4", "0 of 7 recovered. 1 damaged."],
}

QUICK_STEPS = """
  await look("it rests on a word", () => send("pointerdown", 470, 400, 0.5, "mouse"))
  find("[aria-label=Watch]").click()
  send("pointerup", 470, 400, 0, "mouse")
  setPressure(100)
  for (let k = 0; k < 3; k++) await new Promise(requestAnimationFrame)
  await look("it was let go just after Watch, and then set to 100", () => {
    setPressure(30)
    send("pointerdown", 480, 400, 0.5, "mouse")
  })
  await look("it's pressed and eased", () => [100, 30].forEach(setPressure))
"""

QUICK_EXPECTED = {
    "it rests on a word": ["30", "0 of 7 recovered."],
    "it was let go just after Watch, and then set to 100": ["30", "0 of 7 recovered."],
    "it's pressed and eased": ["30", "0 of 7 recovered. 1 damaged."],
}

HALF_FORCE_STROKE = """
  setPressure(45)
  await look("a stroke", () => scrub(40, 255, 310, 360, 0.5, "%s"))
  seen.graphite = onPaper()
"""

# Gives the graphite on the paper, once the ledger has had time to catch up.
ON_PAPER = """(async () => {
  const onPaper = () => document.querySelectorAll(".ledger dd")[1]?.textContent
  while (!onPaper()) await new Promise(requestAnimationFrame)
  for (let k = 0; k < 3; k++) {
    await new Promise(done => setTimeout(done, 200))
    await new Promise(requestAnimationFrame)
  }
  return onPaper()
})()"""


class Chromium:
    """Speaks the DevTools protocol over descriptors 3 and 4."""

    def __init__(self, program, profile):
        flags = [
            "--headless",
            "--remote-debugging-pipe",
            "--enable-unsafe-webgpu",
            "--enable-features=Vulkan",
            "--use-webgpu-adapter=swiftshader",
            "--use-angle=swiftshader",
            "--use-vulkan=swiftshader",
            "--force-prefers-reduced-motion",
            "--window-size=500,500",
            f"--user-data-dir={profile}",
        ]
        if os.environ.get("STET_NO_BROWSER_SANDBOX") == "1":
            flags.append("--no-sandbox")
        self.process = subprocess.Popen(
            ["sh", "-c", 'exec "$@" 3<&0 4>&1 >/dev/null 2>&1', "sh", program, *flags],
            stdin=subprocess.PIPE,
            stdout=subprocess.PIPE,
        )
        self.calls = 0

    def wait_for(self, is_wanted):
        while True:
            text = b""
            while (byte := self.process.stdout.read(1)) != b"\0":
                text += byte or sys.exit("Chromium stopped")
            if is_wanted(message := json.loads(text)):
                return message

    def send(self, method, session=None, **params):
        self.calls += 1
        request = {"id": self.calls, "method": method, "params": params}
        if session:
            request["sessionId"] = session
        self.process.stdin.write(json.dumps(request).encode() + b"\0")
        self.process.stdin.flush()

    def call(self, method, session=None, **params):
        self.send(method, session, **params)
        return self.wait_for(lambda message: message.get("id") == self.calls)["result"]

    def open(self, address):
        target = self.call("Target.createTarget", url="about:blank")["targetId"]
        tab = self.call("Target.attachToTarget", targetId=target, flatten=True)["sessionId"]
        self.call("Page.enable", tab)
        self.call("Page.navigate", tab, url=address)
        self.wait_for(lambda message: message.get("method") == "Page.loadEventFired")
        return tab

    def run(self, tab, script):
        reply = self.call(
            "Runtime.evaluate", tab, expression=script, awaitPromise=True, returnByValue=True
        )
        return reply["result"].get("value", reply)

    def close(self):
        self.process.terminate()
        self.process.wait()


def take_steps(browser, address, steps):
    """Returns what they saw, on a new page."""
    return browser.run(browser.open(address), "(async () => {%s%s return seen })()" % (HELPERS, steps))


def lose_a_release(browser, tab):
    """Drags, and then moves on with the button up, as happens when a menu takes the release.

    Returns the graphite on the paper at the start, after the drag, and at the end.
    """
    totals = [browser.run(tab, ON_PAPER)]
    page = browser.run(tab, 'document.querySelector("#page").getBoundingClientRect().toJSON()')
    for is_held, steps in [
        (True, [("mousePressed", 0.1), ("mouseMoved", 0.3)]),
        (False, [("mouseMoved", 0.6), ("mouseMoved", 0.9)]),
    ]:
        for kind, across in steps:
            browser.call(
                "Input.dispatchMouseEvent",
                tab,
                type=kind,
                x=page["x"] + across * page["width"],
                y=page["y"] + page["height"] / 2,
                button="left" if is_held else "none",
                buttons=int(is_held),
            )
        totals.append(browser.run(tab, ON_PAPER))
    return totals


@contextlib.contextmanager
def built_page():
    """Gives a browser, and the address at which the built page is served."""
    signal.signal(signal.SIGALRM, lambda *_: sys.exit("the page didn't answer in five minutes"))
    signal.alarm(300)

    program = os.environ.get("CHROME_PATH") or shutil.which("chromium") or sys.exit("no Chromium")
    files = functools.partial(http.server.SimpleHTTPRequestHandler, directory=os.environ["SITE"])
    server = http.server.ThreadingHTTPServer(("127.0.0.1", 0), files)
    threading.Thread(target=server.serve_forever, daemon=True).start()
    with tempfile.TemporaryDirectory(ignore_cleanup_errors=True) as profile:
        browser = Chromium(program, profile)
        try:
            yield browser, f"http://127.0.0.1:{server.server_port}/"
        finally:
            browser.close()


def main():
    with built_page() as (browser, address):
        seen = take_steps(browser, address, STEPS)
        seen_of_force = take_steps(browser, address, FORCE_STEPS)
        seen_quickly = take_steps(browser, address, QUICK_STEPS)
        by_stylus = take_steps(browser, address, HALF_FORCE_STROKE % "pen")
        by_mouse = take_steps(browser, address, HALF_FORCE_STROKE % "mouse")
        at_first, dragged, hovered = lose_a_release(browser, browser.open(address))

    for saw, expected in [
        (seen, EXPECTED),
        (seen_of_force, FORCE_EXPECTED),
        (seen_quickly, QUICK_EXPECTED),
        (by_stylus, by_mouse),
    ]:
        if saw != expected:
            sys.exit(f"expected {json.dumps(expected, indent=2)}\nbut saw {json.dumps(saw, indent=2)}")
    if by_stylus.get("a stroke", [None])[0] != "45":
        sys.exit(f"the slider should stay at 45, but saw {by_stylus}")
    if not at_first != dragged == hovered:
        sys.exit(f"only the drag should shade, but the paper had {at_first}, {dragged}, {hovered}")


if __name__ == "__main__":
    main()
