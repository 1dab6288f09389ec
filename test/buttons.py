#!/usr/bin/env python3
"""Draws on the built page while other buttons go down and up, which a page test has no step for."""
import contextlib
import json
import random
import sys

sys.dont_write_bytecode = True
from stylus import HELPERS, ON_PAPER, built_page

BITS = {"none": 0, "left": 1, "right": 2, "middle": 4}

SET_UP = """
  setPressure(90)
  return find("#page").getBoundingClientRect().toJSON()
"""

VERDICT_AND_UNDO = """[
  document.querySelector(".verdict").textContent,
  !document.querySelector("[aria-label=Undo]").disabled,
]"""

# As in a browser, only the first press and the last release have events of their own. Any other is a move.
PLAY = """
  const steps = %s, kind = %s
  let held = 0
  for (const [x, y, buttons] of [...steps, [0, 0, 0]]) {
    send("pointermove", x, y, held & 1 ? 0.5 : 0, kind, { button: -1, buttons: held })
    if (buttons === held) continue
    const type = !held ? "pointerdown" : !buttons ? "pointerup" : "pointermove"
    const button = [1, 4, 2, 8, 16].findIndex(bit => bit & (buttons ^ held))
    send(type, x, y, buttons & 1 ? 0.5 : 0, kind, { button, buttons })
    held = buttons
  }
"""


class Pointer:
    """A mouse or a stylus, over a new hotel page whose pencil is at 90. Its places are in cells."""

    def __init__(self, browser, address, kind):
        self.browser, self.tab, self.kind, self.buttons = browser, browser.open(address), kind, 0
        self.page = browser.run(self.tab, "(async () => {%s%s})()" % (HELPERS, SET_UP))

    def send(self, kind, button):
        self.browser.call(
            "Input.dispatchMouseEvent",
            self.tab,
            type=kind,
            x=self.page["x"] + self.at[0] * self.page["width"] / 800,
            y=self.page["y"] + self.at[1] * self.page["height"] / 600,
            button=button,
            buttons=self.buttons,
            pointerType=self.kind,
            force=0.55 if self.buttons & 1 else 0,
        )

    def move(self, *places):
        for self.at in places:
            self.send("mouseMoved", next((it for it in BITS if BITS[it] & self.buttons), "none"))

    def press(self, button):
        self.buttons |= BITS[button]
        self.send("mousePressed", button)

    def release(self, button):
        self.buttons &= ~BITS[button]
        self.send("mouseReleased", button)

    def drag(self, start, end):
        self.move(start)
        self.press("left")
        self.move(end)

    def look(self):
        """Gives the graphite on the paper, the verdict, and whether "Undo" is enabled."""
        on_paper = self.browser.run(self.tab, ON_PAPER)
        return [on_paper, *self.browser.run(self.tab, VERDICT_AND_UNDO)]

    def close(self):
        self.browser.call("Page.close", self.tab)


def let_go_first(pointer, other):
    """Ends a stroke while another button is held, and goes on over the word "Ask"."""
    pointer.drag((200, 580), (250, 580))
    pointer.press(other)
    pointer.release("left")
    lifted = pointer.look()
    pointer.move((290, 525), (330, 525))
    return lifted, pointer.look()


def click_wheel_on_the_way(mouse):
    mouse.drag((200, 580), (225, 580))
    mouse.press("middle")
    mouse.release("middle")
    mouse.move((250, 580))
    mouse.release("left")
    return mouse.look()


def random_steps(seed):
    """Gives places, each with the buttons that are held there, as the bits of an event's `buttons`.

    Any of the five may go down or up, but the left one only if it was the first to be pressed.
    """
    chance, buttons, first, steps = random.Random(seed), 0, None, []
    for _ in range(150):
        changed = chance.choice([1, 1, 1, 2, 4, 8, 16] + [bit for bit in [2, 4, 8, 16] if bit & buttons] * 3)
        first = first if buttons else changed
        if changed != 1 or first == 1:
            buttons ^= changed
        steps.append((chance.randrange(300, 400), chance.randrange(480, 560), buttons))
    return steps


def play(pointer, steps):
    script = PLAY % (json.dumps(steps), json.dumps(pointer.kind))
    pointer.browser.run(pointer.tab, "(async () => {%s%s})()" % (HELPERS, script))
    return pointer.look()


def main():
    with built_page() as (browser, address):

        def try_with(kind, steps, *rest):
            with contextlib.closing(Pointer(browser, address, kind)) as pointer:
                return steps(pointer, *rest)

        line = ["212,057", "0 of 7 recovered.", True]
        lifted, hovered = try_with("pen", let_go_first, "right")
        checks = [
            ("the wheel", try_with("mouse", let_go_first, "middle"), (line, line)),
            ("the right button", try_with("mouse", let_go_first, "right"), (line, line)),
            ("a click of the wheel", try_with("mouse", click_wheel_on_the_way), line),
            ("a stylus", (hovered, lifted[0] != "0"), ([lifted[0], *line[1:]], True)),
        ]

        # The same path leaves the same marks with the left button alone, which the other tests cover.
        for seed, kind in enumerate(["mouse", "pen"]):
            steps = random_steps(seed)
            left_alone = [(x, y, buttons & 1) for x, y, buttons in steps]
            saw, right = (try_with(kind, play, path) for path in [steps, left_alone])
            checks.append((f"random buttons of a {kind}", (saw, saw[0] != "0"), (right, True)))

    wrong = [f"{name}: expected {right}, but saw {saw}" for name, saw, right in checks if saw != right]
    if wrong:
        sys.exit("\n".join(wrong))


main()
