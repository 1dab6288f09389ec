"""What the scripts in this folder share: a Chromium, a server for the built page, and a mouse.

It has no #! line, so `stet test --scripts` doesn't run it as a test.
"""
import contextlib
import functools
import http.server
import json
import os
import pathlib
import shutil
import signal
import subprocess
import sys
import tempfile
import threading

PAGE_HELPERS = pathlib.Path(__file__).with_name("page_helpers.js").read_text()

failures = []


def expect(what, saw, wanted):
    """The script goes on after a mismatch, and `built_page` fails it at the end."""
    if saw != wanted:
        failures.append(f"{what}: expected {wanted}, but saw {saw}")


@contextlib.contextmanager
def built_page():
    """Serves the built page, and gives a browser that can open it."""
    signal.signal(signal.SIGALRM, lambda *_: sys.exit("the page didn't answer in five minutes"))
    signal.alarm(300)

    program = os.environ.get("CHROME_PATH") or shutil.which("chromium") or sys.exit("no Chromium")
    files = functools.partial(http.server.SimpleHTTPRequestHandler, directory=os.environ["SITE"])
    server = http.server.ThreadingHTTPServer(("127.0.0.1", 0), files)
    threading.Thread(target=server.serve_forever, daemon=True).start()
    with tempfile.TemporaryDirectory(ignore_cleanup_errors=True) as profile:
        browser = Chromium(program, profile, f"http://127.0.0.1:{server.server_port}/")
        try:
            yield browser
        finally:
            browser.close()

    if failures:
        sys.exit("\n".join(failures))


class Chromium:
    """Speaks the DevTools protocol over descriptors 3 and 4. The page is served at `address`."""

    def __init__(self, program, profile, address):
        flags = [
            "--headless",
            "--remote-debugging-pipe",
            "--enable-unsafe-webgpu",
            "--enable-features=Vulkan",
            "--use-webgpu-adapter=swiftshader",
            "--use-angle=swiftshader",
            "--use-vulkan=swiftshader",
            "--force-prefers-reduced-motion",
            "--window-size=500,500",
            f"--user-data-dir={profile}",
        ]
        if os.environ.get("STET_NO_BROWSER_SANDBOX") == "1":
            flags.append("--no-sandbox")
        self.process = subprocess.Popen(
            ["sh", "-c", 'exec "$@" 3<&0 4>&1 >/dev/null 2>&1', "sh", program, *flags],
            stdin=subprocess.PIPE,
            stdout=subprocess.PIPE,
        )
        self.address = address
        self.calls = 0

    def wait_for(self, is_wanted):
        while True:
            text = b""
            while (byte := self.process.stdout.read(1)) != b"\0":
                text += byte or sys.exit("Chromium stopped")
            if is_wanted(message := json.loads(text)):
                return message

    def send(self, method, session=None, **params):
        self.calls += 1
        request = {"id": self.calls, "method": method, "params": params}
        if session:
            request["sessionId"] = session
        self.process.stdin.write(json.dumps(request).encode() + b"\0")
        self.process.stdin.flush()

    def call(self, method, session=None, **params):
        self.send(method, session, **params)
        return self.wait_for(lambda message: message.get("id") == self.calls)["result"]

    @contextlib.contextmanager
    def new_tab(self):
        """Gives a tab on an untouched hotel page, with the ghost stopped."""
        target = self.call("Target.createTarget", url="about:blank")["targetId"]
        tab = Tab(self, self.call("Target.attachToTarget", targetId=target, flatten=True)["sessionId"])
        tab.call("Page.enable")
        tab.call("Page.navigate", url=self.address)
        self.wait_for(lambda message: message.get("method") == "Page.loadEventFired")
        tab.run("await until(onPaper)")
        yield tab
        self.call("Target.closeTarget", targetId=target)

    def close(self):
        self.process.terminate()
        self.process.wait()


class Tab:
    def __init__(self, browser, session):
        self.browser, self.session = browser, session

    def call(self, method, **params):
        return self.browser.call(method, self.session, **params)

    def run(self, steps, **values):
        """Runs some JavaScript in the page, and gives what it returns.

        It can `await`, and use the names in page_helpers.js and in `values`. Events that it sends
        with no wait between them all arrive in one frame.
        """
        names = "".join(f"const {name} = {json.dumps(value)};\n" for name, value in values.items())
        script = f"(async () => {{\n{PAGE_HELPERS};\n{names}{steps}\n}})()"
        reply = self.call("Runtime.evaluate", expression=script, awaitPromise=True, returnByValue=True)
        if "exceptionDetails" in reply:
            sys.exit(f"these steps threw {reply['result'].get('description')}\n{steps}")
        return reply["result"].get("value")

    def on_paper(self):
        """Gives the graphite on the paper, once the ledger has had time to catch up."""
        return self.run("await catchUp(); return onPaper()")


class Pointer:
    """A "mouse" or a "pen", whose events come through the browser as a real one's do. Its places
    are in the page's cells."""

    BITS = {"left": 1, "right": 2, "middle": 4}

    def __init__(self, tab, kind):
        self.tab, self.kind, self.buttons, self.on_screen = tab, kind, 0, None

    def move(self, *places):
        held = next((button for button, bit in self.BITS.items() if bit & self.buttons), "none")
        for place in places:
            self.on_screen = self.tab.run("return onScreen(...place)", place=place)
            self.send("mouseMoved", held)

    def press(self, button):
        self.buttons |= self.BITS[button]
        self.send("mousePressed", button)

    def release(self, button):
        self.buttons &= ~self.BITS[button]
        self.send("mouseReleased", button)

    def release_unreported(self):
        """Lets go with no event, as happens when a menu takes the release."""
        self.buttons = 0

    def drag(self, start, end):
        """Leaves the left button down."""
        self.move(start)
        self.press("left")
        self.move(end)

    def scroll_up(self, pixels, with_ctrl=False):
        self.send("mouseWheel", "none", deltaX=0, deltaY=-pixels, modifiers=2 if with_ctrl else 0)

    def send(self, change, button, **details):
        x, y = self.on_screen
        self.tab.call(
            "Input.dispatchMouseEvent",
            type=change,
            x=x,
            y=y,
            button=button,
            buttons=self.buttons,
            pointerType=self.kind,
            force=0.55 if self.buttons & self.BITS["left"] else 0,
            **details,
        )
