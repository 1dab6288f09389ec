#!/usr/bin/env python3
"""Sends the heaviest mystery that a link can hold through the built page, and tries what a page test
has no step for: a clipboard that refuses, and several steps between two frames."""
import json
import sys

sys.dont_write_bytecode = True
from stylus import CARD_HELPERS, built_page, take_steps

# Five sheets of diagonals, which cross 479,200 cells and are the slowest lines to press in.
MAKE = """
  await takePen()
  for (let sheet = 0; sheet < 5; sheet++) {
    draw(Array.from({ length: 161 }, (_, k) => [sheet * 50 + k % 2 * 599 + 0.1, k % 2 * 599 + 0.1]))
    button("Add a sheet").click()
    await drawn()
  }
  await finish()

  navigator.clipboard.writeText = () => Promise.reject(new DOMException("", "NotAllowedError"))
  button("Copy link").click()
  await until(() => find(".case input"))
  seen.link = find(".case input").value
  seen.refused = find(".case footer p").textContent

  // The first line would be too much ink, but it's undone before the next frame.
  button("Edit").click()
  await until(() => find("#note"))
  draw([[0.1, 300], [799, 300], [0.1, 300]])
  find("#desk").dispatchEvent(new KeyboardEvent("keydown", { bubbles: true, key: "z", ctrlKey: true }))
  await finish()
  button("Copy link").click()
  await until(() => find(".case input"))
  seen.is_same_after_undo = find(".case input").value === seen.link

  button("Edit").click()
  await until(() => find("#note"))
  draw([[0.1, 300], [799, 300], [0.1, 300]])
  await finish()
  seen.with_more = find(".case footer p").textContent
"""

# The longest that the page's own code runs without a break.
OPEN = """
  seen.milliseconds = 0
  new PerformanceObserver(list => list.getEntries().forEach(task => {
    seen.milliseconds = Math.max(seen.milliseconds, Math.round(task.duration))
  })).observe({ type: "longtask" })
  location.href = %s
  await until(() => button("Copy link"))
  await drawn()
  seen.card = [heading(), find(".verdict").textContent]
"""

# The page hasn't yet heard of the line when it's asked to leave.
QUICK = """
  await takePen()
  draw([[100, 100], [200, 200]])
  button("Pencil").click()
  button("Next page").click()
  await until(() => button("Cancel"))
  button("Cancel").click()
  await until(() => button("Edit"))
  seen.heading = heading()
"""

# It takes about two seconds on an idle machine.
MOST_MILLISECONDS = 15_000


def main():
    with built_page() as (browser, address):
        made = take_steps(browser, address, CARD_HELPERS + MAKE)
        link = made.pop("link", "")
        opened = take_steps(browser, address, CARD_HELPERS + OPEN % json.dumps(link))
        quick = take_steps(browser, address, CARD_HELPERS + QUICK)

    milliseconds = opened.pop("milliseconds", None)
    for saw, expected in [
        (made["refused"], "It wasn't copied. Copy it from here:"),
        (made["is_same_after_undo"], True),
        (made["with_more"], "There's no link, since there's too much ink to fit in one."),
        (opened, {"card": ["THE SHEET BELOW", "0 of 5 recovered."]}),
        (quick, {"heading": "THE SHEET BELOW"}),
    ]:
        if saw != expected:
            sys.exit(f"expected {expected}, but saw {saw}")
    print(f"the heaviest link held the page up for {milliseconds} ms")
    if not link.startswith(address + "#") or milliseconds > MOST_MILLISECONDS:
        sys.exit(f"that's too long, or the link is wrong: {link}")


main()
