#!/usr/bin/env python3
"""Sends the heaviest mystery that a link can hold through the built page, and tries what a page test
has no step for: a clipboard that refuses, and several steps between two frames."""
import sys

sys.dont_write_bytecode = True
from harness import built_page, expect

# The heaviest link takes about two seconds on an idle machine.
MOST_MILLISECONDS = 15_000


def make_the_heaviest_mystery(tab):
    """Five sheets of diagonals, which cross 479,200 cells and are the slowest lines to press in."""
    tab.run("""
      await takePen()
      for (let sheet = 0; sheet < 5; sheet++) {
        draw(Array.from({ length: 161 }, (_, k) => [sheet * 50 + k % 2 * 599 + 0.1, k % 2 * 599 + 0.1]))
        button("Add a sheet").click()
        await markupDrawn()
      }
      await finishMystery()
    """)


def link_on_card(tab):
    """The card shows its link when the clipboard refuses."""
    return tab.run("""
      navigator.clipboard.writeText = () => Promise.reject(new DOMException("", "NotAllowedError"))
      button("Copy link").click()
      await until(() => find(".case input"))
      return find(".case input").value
    """)


def foot_of_card(tab):
    return tab.run('return find(".case footer p").textContent')


def add_too_much_ink(tab, is_undone):
    """Any undo comes before the next frame."""
    tab.run(
        """
          button("Edit").click()
          await until(() => find("#note"))
          draw([[0.1, 300], [799, 300], [0.1, 300]])
          if (isUndone) {
            find("#desk").dispatchEvent(new KeyboardEvent("keydown", { bubbles: true, key: "z", ctrlKey: true }))
          }
          await finishMystery()
        """,
        isUndone=is_undone,
    )


def the_heaviest_mystery_has_a_link(tab):
    make_the_heaviest_mystery(tab)
    link = link_on_card(tab)
    expect("the link's address", link[: link.find("#")], tab.browser.address)
    expect("a clipboard that refuses", foot_of_card(tab), "It wasn't copied. Copy it from here:")

    add_too_much_ink(tab, is_undone=True)
    expect("an undone line leaves the same link", link_on_card(tab) == link, True)

    add_too_much_ink(tab, is_undone=False)
    expect("one more line", foot_of_card(tab), "There's no link, since there's too much ink to fit in one.")
    return link


def the_heaviest_link_opens_in_time(tab, link):
    """Times the longest that the page's own code runs without a break."""
    *card, milliseconds = tab.run(
        """
          let longest = 0
          new PerformanceObserver(list => list.getEntries().forEach(task => {
            longest = Math.max(longest, Math.round(task.duration))
          })).observe({ type: "longtask" })
          location.href = link
          await until(() => button("Copy link"))
          await markupDrawn()
          return [heading(), verdict(), longest]
        """,
        link=link,
    )
    expect("the link's card", card, ["THE SHEET BELOW", "0 of 5 recovered."])
    print(f"the heaviest link held the page up for {milliseconds} ms")
    expect("the link opens in time", milliseconds <= MOST_MILLISECONDS, True)


def a_line_is_asked_about_before_the_page_has_heard_of_it(tab):
    heading = tab.run("""
      await takePen()
      draw([[100, 100], [200, 200]])
      button("Pencil").click()
      button("Next page").click()
      await until(() => button("Cancel"))
      button("Cancel").click()
      await until(() => button("Edit"))
      return heading()
    """)
    expect("the page after Cancel", heading, "THE SHEET BELOW")


with built_page() as browser:
    with browser.new_tab() as tab:
        link = the_heaviest_mystery_has_a_link(tab)
    with browser.new_tab() as tab:
        the_heaviest_link_opens_in_time(tab, link)
    with browser.new_tab() as tab:
        a_line_is_asked_about_before_the_page_has_heard_of_it(tab)
