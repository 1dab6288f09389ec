#!/usr/bin/env python3
"""Reloads, leaves and closes the built page with a note on it, and chooses to stay. A page test's tab
always agrees to go."""
import sys

sys.dont_write_bytecode = True
from stylus import CARD_HELPERS, HELPERS, built_page


def stay(browser, tab, method, **params):
    """Gives the kind of question that the browser asked, and then what's in Note."""
    browser.send(method, tab, **params)
    event = browser.wait_for(
        lambda message: message.get("method")
        in ["Page.javascriptDialogOpening", "Page.frameNavigated", "Target.detachedFromTarget"]
    )
    if event["method"] != "Page.javascriptDialogOpening":
        sys.exit(f"{method} took the note unasked")
    browser.call("Page.handleJavaScriptDialog", tab, accept=False)
    return event["params"]["type"], browser.run(tab, 'document.querySelector("#note").value')


def main():
    with built_page() as (browser, address):
        tab = browser.open(address)
        steps = 'await takePen(); find("#note").focus()'
        browser.run(tab, "(async () => {%s})()" % (HELPERS + CARD_HELPERS + steps))

        # A browser only asks on a page that has had a real key or click.
        for letter in "Dig here":
            browser.call("Input.dispatchKeyEvent", tab, type="keyDown", text=letter)
        seen = [
            stay(browser, tab, "Page.reload"),
            stay(browser, tab, "Page.navigate", url="about:blank"),
            stay(browser, tab, "Page.close"),
        ]

    if seen != [("beforeunload", "Dig here")] * 3:
        sys.exit(f"the note should have stayed each time, but saw {seen}")


main()
