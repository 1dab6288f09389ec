#!/usr/bin/env python3
"""Draws on the built page with a stylus, which a page test has no step for."""
import functools
import http.server
import json
import os
import shutil
import signal
import subprocess
import sys
import tempfile
import threading

# This runs in the page. Events that are sent with no wait between them all arrive in one frame.
STEPS = """(async () => {
  const find = selector => document.querySelector(selector)
  const until = async condition => {
    while (!condition()) await new Promise(requestAnimationFrame)
  }
  const onPaper = () => document.querySelectorAll(".ledger dd")[1]?.textContent
  const send = (type, x, y, pressure, pointerType = "pen") => {
    const page = find("#page").getBoundingClientRect()
    find("#desk").dispatchEvent(new PointerEvent(type, {
      bubbles: true, pointerId: 1, pointerType, pressure,
      clientX: page.x + x * page.width / 800, clientY: page.y + y * page.height / 600,
    }))
  }
  const scrub = (left, top, right, bottom, pressure, pointerType) => {
    send("pointerdown", left, top, pressure, pointerType)
    for (let k = 1; k <= 20; k++) {
      send("pointermove", k % 2 ? right : left, top + (bottom - top) * k / 20, pressure, pointerType)
    }
    send("pointerup", left, bottom, 0, pointerType)
  }
  const seen = {}
  const look = async (name, steps) => {
    const before = onPaper()
    steps()
    await until(() => onPaper() !== before)
    seen[name] = [find("input[type=range]").value, find(".verdict").textContent]
  }

  await until(() => onPaper() === "0")
  await look("a mouse", () => scrub(700, 560, 720, 570, 1, "mouse"))
  await look("a light stroke, and then a jab elsewhere", () => {
    scrub(40, 255, 310, 360, 0.55)
    send("pointerdown", 760, 90, 1)
    send("pointerup", 760, 90, 0)
    send("pointermove", 760, 170, 0)
  })
  await look("a mouse, after the jab", () => scrub(430, 430, 520, 470, 0.5, "mouse"))
  await look("a heavy stroke, and then a light touch that stays down", () => {
    scrub(270, 505, 340, 545, 0.95)
    send("pointerdown", 760, 130, 0.2)
  })
  return seen
})()"""

# The pressure on the slider, and the card's verdict.
EXPECTED = {
    "a mouse": ["30", "0 of 7 recovered."],
    "a light stroke, and then a jab elsewhere": ["30", "1 of 7 recovered."],
    "a mouse, after the jab": ["30", "1 of 7 recovered."],
    "a heavy stroke, and then a light touch that stays down": [
        "4",
        "1 of 7 recovered. 1 crushed for good.",
    ],
}


class Chromium:
    """Speaks the DevTools protocol over descriptors 3 and 4."""

    def __init__(self, program, profile):
        flags = [
            "--headless",
            "--remote-debugging-pipe",
            "--enable-unsafe-webgpu",
            "--enable-features=Vulkan",
            "--use-webgpu-adapter=swiftshader",
            "--use-angle=swiftshader",
            "--use-vulkan=swiftshader",
            "--force-prefers-reduced-motion",
            "--window-size=500,500",
            f"--user-data-dir={profile}",
        ]
        if os.environ.get("STET_NO_BROWSER_SANDBOX") == "1":
            flags.append("--no-sandbox")
        self.process = subprocess.Popen(
            ["sh", "-c", 'exec "$@" 3<&0 4>&1 >/dev/null 2>&1', "sh", program, *flags],
            stdin=subprocess.PIPE,
            stdout=subprocess.PIPE,
        )
        self.calls = 0

    def wait_for(self, is_wanted):
        while True:
            text = b""
            while (byte := self.process.stdout.read(1)) != b"\0":
                text += byte or sys.exit("Chromium stopped")
            if is_wanted(message := json.loads(text)):
                return message

    def call(self, method, session=None, **params):
        self.calls += 1
        request = {"id": self.calls, "method": method, "params": params}
        if session:
            request["sessionId"] = session
        self.process.stdin.write(json.dumps(request).encode() + b"\0")
        self.process.stdin.flush()
        return self.wait_for(lambda message: message.get("id") == self.calls)["result"]

    def run(self, address, script):
        target = self.call("Target.createTarget", url="about:blank")["targetId"]
        tab = self.call("Target.attachToTarget", targetId=target, flatten=True)["sessionId"]
        self.call("Page.enable", tab)
        self.call("Page.navigate", tab, url=address)
        self.wait_for(lambda message: message.get("method") == "Page.loadEventFired")
        reply = self.call(
            "Runtime.evaluate", tab, expression=script, awaitPromise=True, returnByValue=True
        )
        return reply["result"].get("value", reply)

    def close(self):
        self.process.terminate()
        self.process.wait()


def main():
    signal.signal(signal.SIGALRM, lambda *_: sys.exit("the page didn't answer in five minutes"))
    signal.alarm(300)

    program = os.environ.get("CHROME_PATH") or shutil.which("chromium") or sys.exit("no Chromium")
    files = functools.partial(http.server.SimpleHTTPRequestHandler, directory=os.environ["SITE"])
    server = http.server.ThreadingHTTPServer(("127.0.0.1", 0), files)
    threading.Thread(target=server.serve_forever, daemon=True).start()
    with tempfile.TemporaryDirectory(ignore_cleanup_errors=True) as profile:
        browser = Chromium(program, profile)
        try:
            seen = browser.run(f"http://127.0.0.1:{server.server_port}/", STEPS)
        finally:
            browser.close()

    if seen != EXPECTED:
        sys.exit(f"expected {json.dumps(EXPECTED, indent=2)}\nbut saw {json.dumps(seen, indent=2)}")


main()
