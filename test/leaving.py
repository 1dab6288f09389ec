#!/usr/bin/env python3
"""Reloads, leaves and closes the built page with a note on it, and chooses to stay. A page test's tab
always agrees to go."""
import sys

sys.dont_write_bytecode = True
from harness import built_page, expect


def stay(tab, method, **params):
    """Gives the kind of question that the browser asked, and then what's in Note."""
    tab.browser.send(method, tab.session, **params)
    event = tab.browser.wait_for(
        lambda message: message.get("method")
        in ["Page.javascriptDialogOpening", "Page.frameNavigated", "Target.detachedFromTarget"]
    )
    if event["method"] != "Page.javascriptDialogOpening":
        sys.exit(f"{method} took the note unasked")
    tab.call("Page.handleJavaScriptDialog", accept=False)
    return event["params"]["type"], tab.run('return find("#note").value')


with built_page() as browser, browser.new_tab() as tab:
    tab.run('await takePen(); find("#note").focus()')

    # A browser only asks on a page that has had a real key or click.
    for letter in "Dig here":
        tab.call("Input.dispatchKeyEvent", type="keyDown", text=letter)

    for method, params in [("Page.reload", {}), ("Page.navigate", {"url": "about:blank"}), ("Page.close", {})]:
        expect(method, stay(tab, method, **params), ("beforeunload", "Dig here"))
