#!/usr/bin/env python3
"""Draws on the built page while other buttons go down and up, and turns the wheel with Ctrl held. A
page test has no step for either."""
import contextlib
import random
import sys

sys.dont_write_bytecode = True
from harness import Pointer, built_page, expect

# What a mouse leaves with a line from (200, 580) to (250, 580).
ONE_LINE = {"on_paper": "212,057", "verdict": "0 of 7 recovered.", "can_undo": True}

# As in a browser, only the first press and the last release have events of their own. Any other is a move.
PLAY = """
  let held = 0
  for (const [x, y, buttons] of [...path, [0, 0, 0]]) {
    send("pointermove", x, y, held & 1 ? 0.5 : 0, kind, { button: -1, buttons: held })
    if (buttons === held) continue
    const type = !held ? "pointerdown" : !buttons ? "pointerup" : "pointermove"
    const button = [1, 4, 2, 8, 16].findIndex(bit => bit & (buttons ^ held))
    send(type, x, y, buttons & 1 ? 0.5 : 0, kind, { button, buttons })
    held = buttons
  }
"""


@contextlib.contextmanager
def pencil_in_the_red(browser):
    with browser.new_tab() as tab:
        tab.run("setPressure(90)")
        yield tab


def look(tab):
    return tab.run("""
      await catchUp()
      return { on_paper: onPaper(), verdict: verdict(), can_undo: !button("Undo").disabled }
    """)


def let_go_first(browser, kind, other):
    """Ends a stroke while another button is held, and goes on over the word "Ask". Looks after each."""
    with pencil_in_the_red(browser) as tab:
        pointer = Pointer(tab, kind)
        pointer.drag((200, 580), (250, 580))
        pointer.press(other)
        pointer.release("left")
        lifted = look(tab)
        pointer.move((290, 525), (330, 525))
        return lifted, look(tab)


def a_stroke_ends_with_the_left_button(browser):
    for other in ["middle", "right"]:
        expect(f"with the {other} button held", let_go_first(browser, "mouse", other), (ONE_LINE, ONE_LINE))


def a_stroke_ends_with_the_tip(browser):
    lifted, hovered = let_go_first(browser, "pen", "right")
    expect("a stylus shades", lifted["on_paper"] != "0", True)
    expect("a stylus that hovers", hovered, {**ONE_LINE, "on_paper": lifted["on_paper"]})


def a_click_of_the_wheel_ends_no_stroke(browser):
    with pencil_in_the_red(browser) as tab:
        mouse = Pointer(tab, "mouse")
        mouse.drag((200, 580), (225, 580))
        mouse.press("middle")
        mouse.release("middle")
        mouse.move((250, 580))
        mouse.release("left")
        expect("a click of the wheel", look(tab), ONE_LINE)


def the_left_button_starts_a_new_stroke_while_the_wheel_is_held(browser):
    with pencil_in_the_red(browser) as tab:
        mouse = Pointer(tab, "mouse")
        mouse.drag((200, 580), (250, 580))
        mouse.press("middle")
        mouse.release("left")
        mouse.drag((700, 580), (750, 580))
        mouse.release("left")
        mouse.release("middle")
        expect("two lines", tab.on_paper(), "449,911")

        undone = tab.run('button("Undo").click(); await catchUp(); return ledger()')
        expect("the second line undone", undone, ["249,550,089", "212,057", "0", "237,854"])


def the_wheel_leaves_the_pressure_alone_with_ctrl(browser):
    with browser.new_tab() as tab:
        mouse = Pointer(tab, "mouse")
        mouse.move((400, 300))
        for with_ctrl, pressure in [(False, "34"), (True, "34")]:
            mouse.scroll_up(100, with_ctrl)
            saw = tab.run("await catchUp(); return slider().value")
            expect(f"the pressure after a turn {'with' if with_ctrl else 'without'} Ctrl", saw, pressure)


def random_path(seed):
    """Gives places, each with the buttons that are held there, as the bits of an event's `buttons`.

    Any of the five may go down or up, but the left one only if it was the first to be pressed.
    """
    chance, buttons, first, path = random.Random(seed), 0, None, []
    for _ in range(150):
        changed = chance.choice([1, 1, 1, 2, 4, 8, 16] + [bit for bit in [2, 4, 8, 16] if bit & buttons] * 3)
        first = first if buttons else changed
        if changed != 1 or first == 1:
            buttons ^= changed
        path.append((chance.randrange(300, 400), chance.randrange(480, 560), buttons))
    return path


def play(browser, kind, path):
    with pencil_in_the_red(browser) as tab:
        tab.run(PLAY, kind=kind, path=path)
        return look(tab)


def other_buttons_change_no_mark(browser):
    """The same path leaves the same marks with the left button alone, which the other tests cover."""
    for seed, kind in enumerate(["mouse", "pen"]):
        path = random_path(seed)
        left_alone = [(x, y, buttons & 1) for x, y, buttons in path]
        saw = play(browser, kind, path)
        expect(f"a {kind} with random buttons shades", saw["on_paper"] != "0", True)
        expect(f"a {kind} with random buttons", saw, play(browser, kind, left_alone))


with built_page() as browser:
    a_stroke_ends_with_the_left_button(browser)
    a_stroke_ends_with_the_tip(browser)
    a_click_of_the_wheel_ends_no_stroke(browser)
    the_left_button_starts_a_new_stroke_while_the_wheel_is_held(browser)
    the_wheel_leaves_the_pressure_alone_with_ctrl(browser)
    other_buttons_change_no_mark(browser)
