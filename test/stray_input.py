#!/usr/bin/env python3
"""A tool works only during a stroke, whatever else the buttons, the fingers and the wheel do.

A page test has one mouse button, and can't lose its release, so this drives Chromium itself.
"""
import json
import tempfile

from driver import Browser, chromium_or_skip, serve_site

SAVE = "localStorage[Object.keys(localStorage).find(key => key.endsWith('/herd'))]"


def new_game(browser, tool):
    # Each port has its own storage.
    url = serve_site()
    browser.call("Page.navigate", url=url)
    browser.expect("location.href", url)
    for label in ("Biscuit", "Left", tool, "Rename", "Save"):
        browser.click(label)
    browser.expect(f"!!{SAVE} && !document.querySelector('dialog')", True)


def saved_biscuit(browser):
    return json.loads(browser.read(SAVE))["pigs"][1][1]


def both_buttons(browser):
    browser.mouse("Pressed", (500, 400), held=1)
    browser.mouse("Pressed", (500, 400), "right", held=3)
    browser.mouse("Released", (500, 400), held=2)
    browser.mouse("Moved", (700, 400), "right", held=2)
    browser.mouse("Released", (700, 400), "right")


def lost_release(browser):
    browser.mouse("Pressed", (500, 400), held=1)
    browser.mouse("Moved", (700, 400), "none")


def check_cuts_as_a_click(browser, play):
    new_game(browser, "Trim")
    before = saved_biscuit(browser)["coat"]["locks"]
    play(browser)
    cut = sum(was != now for was, now in zip(before, saved_biscuit(browser)["coat"]["locks"]))
    assert cut == 18, f"{play.__name__} saved {cut} cut locks"


def main():
    chromium = chromium_or_skip()
    with tempfile.TemporaryDirectory(ignore_cleanup_errors=True) as profile:
        with Browser(chromium, profile) as browser:
            browser.open("about:blank")
            browser.resize(1280, 800)
            for play in (both_buttons, lost_release):
                check_cuts_as_a_click(browser, play)


main()
