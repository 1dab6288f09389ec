#!/usr/bin/env python3
"""Draws on the built page in ways that a page test has no step for: with a stylus, with a mouse
whose release is never reported, and with several changes between two frames."""
import sys

sys.dont_write_bytecode = True
from harness import Pointer, built_page, expect


def check(tab, what, steps, *, slider, verdict="0 of 7 recovered."):
    """Takes steps that shade, waits for the ledger to show that, and reads the slider and the card."""
    saw = tab.run(f"""
      const before = onPaper()
      {steps}
      await until(() => onPaper() !== before)
      return [slider().value, verdict()]
    """)
    expect(what, saw, [str(slider), verdict])


def each_point_has_its_own_pressure(tab):
    check(tab, "a mouse", 'scrub(700, 560, 720, 570, 1, "mouse")', slider=30)
    check(
        tab,
        "a light stroke, and then a jab elsewhere",
        """
          scrub(40, 255, 310, 360, 0.55)
          send("pointerdown", 760, 90, 1)
          send("pointerup", 760, 90, 0)
          send("pointermove", 760, 170, 0)
        """,
        slider=30,
        verdict="1 of 7 recovered.",
    )
    check(
        tab,
        "a mouse, after the jab",
        'scrub(430, 430, 520, 470, 0.5, "mouse")',
        slider=30,
        verdict="1 of 7 recovered.",
    )
    check(
        tab,
        "a heavy stroke, and then a light touch that stays down",
        """
          scrub(270, 505, 340, 545, 0.95)
          send("pointerdown", 760, 130, 0.2)
        """,
        slider=4,
        verdict="1 of 7 recovered. 1 crushed for good.",
    )


def half_force_counts_once_another_is_felt(tab):
    """The first stroke runs through "Sell the watch.", and the last press is on "Sell"."""
    tab.run("setPressure(80)")
    check(tab, "it lands lightly", 'send("pointerdown", 435, 402, 0.3)', slider=9)
    check(tab, "it goes on at half force", 'send("pointermove", 700, 385, 0.5)', slider=25)
    check(tab, "it lifts", 'send("pointermove", 750, 382, 0.5); send("pointerup", 750, 382, 0)', slider=80)
    check(tab, "it lands at half force", 'send("pointerdown", 760, 90, 0.5)', slider=80)
    check(tab, "it goes on lightly", 'send("pointermove", 760, 130, 0.3)', slider=9)
    check(
        tab,
        "it presses in one place, and eases",
        """
          send("pointerup", 760, 130, 0)
          send("pointerdown", 470, 400, 0.2)
          send("pointermove", 470, 400, 0.9)
          send("pointermove", 470, 400, 0.2)
        """,
        slider=4,
        verdict="0 of 7 recovered. 1 damaged.",
    )


def changes_between_two_frames_count(tab):
    check(tab, "it rests on a word", 'send("pointerdown", 470, 400, 0.5, "mouse")', slider=30)
    tab.run("""
      button("Watch").click()
      send("pointerup", 470, 400, 0, "mouse")
      setPressure(100)
      for (let k = 0; k < 3; k++) await nextFrame()
    """)
    check(
        tab,
        "it was let go just after Watch, and then set to 100",
        'setPressure(30); send("pointerdown", 480, 400, 0.5, "mouse")',
        slider=30,
    )
    check(
        tab,
        "it's pressed and eased",
        "setPressure(100); setPressure(30)",
        slider=30,
        verdict="0 of 7 recovered. 1 damaged.",
    )


def a_lost_release_lifts_the_tool(tab):
    mouse = Pointer(tab, "mouse")
    at_first = tab.on_paper()
    mouse.drag((80, 300), (240, 300))
    dragged = tab.on_paper()
    expect("the drag shades", dragged != at_first, True)

    mouse.release_unreported()
    mouse.move((480, 300), (720, 300))
    expect("the paper after hovering", tab.on_paper(), dragged)


def shed_at_half_force(browser, kind):
    with browser.new_tab() as tab:
        tab.run("setPressure(45)")
        steps = f'scrub(40, 255, 310, 360, 0.5, "{kind}")'
        check(tab, f"a {kind} at half force", steps, slider=45, verdict="1 of 7 recovered.")
        return tab.run("return onPaper()")


with built_page() as browser:
    for test in [
        each_point_has_its_own_pressure,
        half_force_counts_once_another_is_felt,
        changes_between_two_frames_count,
        a_lost_release_lifts_the_tool,
    ]:
        with browser.new_tab() as tab:
            test(tab)

    by_stylus, by_mouse = (shed_at_half_force(browser, kind) for kind in ["pen", "mouse"])
    expect("a stylus at half force sheds what a mouse does", by_stylus, by_mouse)
