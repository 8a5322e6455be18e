#!/usr/bin/env python3
"""A cut, a visit and a portrait outlast a browser that's killed.

A page test can't kill its browser, so this drives Chromium itself, over its debugging pipe.
"""
import time

from driver import Browser, new_profile, serve_site

PROGRESS = """[
  document.querySelector('#patience')?.textContent,
  document.querySelector('.wish small')?.textContent,
]"""
ALBUM = "document.querySelector('#album-size')?.textContent"


def play(browser):
    # Chromium puts a site's first save on disk after five seconds, and the next much later.
    browser.click("Next visit")
    browser.click("Carry on")
    time.sleep(7)

    browser.click("Next visit")
    browser.click("Carry on")
    browser.click("Studio")
    browser.click("Take portrait")
    browser.click("Salon")
    browser.click("Trim")
    browser.read("document.querySelector('#stage').focus()")
    for key in ("ArrowLeft", " ", "ArrowLeft", " "):
        browser.press(key)
    time.sleep(5)
    patience, visit = browser.read(PROGRESS)
    assert patience != "Patience 110 of 110" and visit.startswith("Visit 3 "), (patience, visit)
    return [patience, visit]


def main():
    url = serve_site()
    with new_profile() as profile:
        with Browser(profile) as browser:
            browser.open(url)
            progress = play(browser)

        with Browser(profile) as browser:
            browser.open(url)
            browser.expect(PROGRESS, progress)
            browser.click("Studio")
            browser.expect(ALBUM, "1 of 48 portraits")


main()
