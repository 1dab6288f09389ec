#!/usr/bin/env python3
"""Looks over the built page in windows of many sizes, with a mouse and with a touch screen, for
anything that's out of reach or too cramped to use. A page test can't see where a line breaks."""
import random
import sys

sys.dont_write_bytecode = True
from harness import built_page, expect

# The smallest windows, those on both sides of each change of layout, and some at random.
chance = random.Random(1)
SIZES = [
    *[(width, height) for width in [320, 360, 567, 568, 721, 1280] for height in [180, 259, 260, 320]],
    *[(width, height) for width in [320, 360, 412, 560, 567] for height in [400, 559, 560]],
    *[(chance.randrange(320, 900), chance.randrange(180, 700)) for _ in range(20)],
]

# Each goes on from the one before.
SCENES = {
    "a story, with the ghost": """
      button("Watch").click()
      await until(() => find(".invitation"))
    """,
    "the help": """
      button("Pencil").click()
      button("How it works").click()
    """,
    "five sheets, and a refusal": """
      button("Back to the pad").click()
      await takePen()
      for (let k = 0; k < 4; k++) button("Add a sheet").click()
      await type("#note", "café")
    """,
    "a mystery": """
      await type("#note", "Underneath the lighthouse")
      await type("#title", "GRANDMOTHER'S WILL")
      await finishMystery()
      await until(() => heading() === "GRANDMOTHER'S WILL")
    """,
    "a question": """
      button("Next page").click()
      await until(() => button("Cancel"))
    """,
}

# Drawing is slow on a GPU that's made of software, so frames wait while the window is resized.
HOLD_FRAMES = """
  window.held = { request: requestAnimationFrame.bind(window), frames: [] }
  requestAnimationFrame = frame => held.frames.push(frame)
"""
RELEASE_FRAMES = "held.frames.forEach(requestAnimationFrame = held.request)"

FAULTS = """
  const faults = []
  const root = document.documentElement, scope = find("dialog[open]") ?? find("main")
  const nameOf = it => it.ariaLabel ?? (it.id || it.textContent || it.tagName)

  // A script can scroll a box that has no scroll bar, and sideways, but that doesn't count.
  const isScrolledUnfairly = it => it && (
    it.scrollLeft || (it.scrollTop && getComputedStyle(it).overflowY === "hidden") ||
    isScrolledUnfairly(it.parentElement)
  )
  for (const it of scope.querySelectorAll("#page, .invitation, button, input, textarea, h1, h2, .verdict, dd")) {
    it.scrollIntoView({ block: "center" })
    const { left, right, top, bottom } = it.getBoundingClientRect()
    const hit = document.elementFromPoint((left + right) / 2, (top + bottom) / 2)
    const isHit = it.closest("#page") ? hit?.id === "desk" : it.contains(hit)
    const isInside = left >= 0 && right <= root.clientWidth && top >= -1 && bottom <= innerHeight + 1
    if (!isHit || !isInside || isScrolledUnfairly(it)) faults.push(`${nameOf(it)} is out of reach`)
  }

  for (const it of [root, find("aside"), scope]) {
    if (it.scrollWidth > it.clientWidth) faults.push(`${it.tagName} is too wide`)
  }

  const texts = document.createTreeWalker(scope, NodeFilter.SHOW_TEXT), range = new Range()
  for (let text; (text = texts.nextNode()); ) {
    if (text.parentElement.closest(".sr-only, textarea")) continue
    for (const word of text.data.matchAll(/[\\w']+/g)) {
      range.setStart(text, word.index)
      range.setEnd(text, word.index + word[0].length)
      if (range.getClientRects().length > 1) faults.push(`"${word[0]}" is broken`)
    }
  }

  if (find("#note")?.offsetWidth < 120) faults.push("Note is too narrow")
  if (find("#page").offsetWidth < 110) faults.push("the pad is too small")
  if (find("aside").offsetHeight < 100) faults.push("the cards have too little room")
  return faults
"""


def resize(tab, width, height):
    tab.call("Emulation.setDeviceMetricsOverride", width=width, height=height, deviceScaleFactor=1, mobile=False)


def scrolls_from(tab, x, has_touch):
    """Swipes or turns the wheel near the top of the smallest window."""
    resize(tab, 320, 180)
    tab.run("scrollTo(0, 0); await catchUp()")
    if has_touch:
        for kind, y in [("touchStart", 100), ("touchMove", 70), ("touchMove", 40), ("touchEnd", 40)]:
            tab.call("Input.dispatchTouchEvent", type=kind, touchPoints=[{"x": x, "y": y}])
    else:
        tab.call("Input.synthesizeScrollGesture", x=x, y=100, yDistance=-60, gestureSourceType="mouse")
    return tab.run("await catchUp(); return scrollY > 0")


def look_over(tab, has_touch):
    device = "by touch" if has_touch else "with a mouse"
    tab.call("Emulation.setTouchEmulationEnabled", enabled=has_touch)
    for scene, steps in SCENES.items():
        tab.run(steps)
        tab.run(HOLD_FRAMES)
        for width, height in SIZES:
            resize(tab, width, height)
            expect(f"faults in {scene}, at {width} by {height} {device}", tab.run(FAULTS), [])
        tab.run(RELEASE_FRAMES)

    tab.run('button("Cancel").click()')
    scrolls = [scrolls_from(tab, x, has_touch) for x in [30, 150, 280]]
    expect(f"scrolling left of the pad, on it and right of it, {device}", scrolls, [True, False, True])


with built_page() as browser:
    for has_touch in [False, True]:
        with browser.new_tab() as tab:
            look_over(tab, has_touch)
