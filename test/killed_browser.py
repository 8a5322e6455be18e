#!/usr/bin/env python3
"""A cut, a visit and a portrait outlast a browser that's killed.

A page test can't kill its browser, so this drives Chromium itself, over its debugging pipe.
"""
import fcntl
import functools
import http.server
import json
import os
import shutil
import signal
import subprocess
import sys
import tempfile
import threading
import time

LONGEST_WAIT = 30

PROGRESS = """[
  document.querySelector('#patience')?.textContent,
  document.querySelector('.wish small')?.textContent,
]"""
ALBUM = "document.querySelector('#album-size')?.textContent"


class QuietHandler(http.server.SimpleHTTPRequestHandler):
    def log_message(self, *_):
        pass


class Browser:
    def __init__(self, chromium, profile):
        commands, self.commands = os.pipe()
        self.replies, replies = os.pipe()
        # Chromium wants its ends at 3 and 4, so they're first moved out of the way.
        ends = [fcntl.fcntl(end, fcntl.F_DUPFD, 10) for end in (commands, replies)]
        self.process = subprocess.Popen(
            ["bash", "-c", f'exec "$@" 3<&{ends[0]} 4>&{ends[1]}', "-", chromium, "--headless",
             "--no-sandbox", "--disable-gpu", "--disable-background-networking",
             "--window-size=1280,900", "--remote-debugging-pipe", f"--user-data-dir={profile}"],
            pass_fds=ends, start_new_session=True,
            stdout=subprocess.DEVNULL, stderr=subprocess.DEVNULL)
        for end in (commands, replies, *ends):
            os.close(end)
        self.count, self.unread, self.session = 0, b"", {}

    def __enter__(self):
        return self

    def __exit__(self, *_):
        os.killpg(self.process.pid, signal.SIGKILL)
        self.process.wait()

    def call(self, method, **params):
        self.count += 1
        command = {"id": self.count, "method": method, "params": params, **self.session}
        os.write(self.commands, json.dumps(command).encode() + b"\0")
        while True:
            while b"\0" not in self.unread:
                self.unread += os.read(self.replies, 1 << 16) or sys.exit("Chromium has gone")
            text, self.unread = self.unread.split(b"\0", 1)
            reply = json.loads(text)
            if reply.get("id") == self.count:
                return reply.get("result", {})

    def open(self, url):
        target = self.call("Target.createTarget", url=url)["targetId"]
        self.session = self.call("Target.attachToTarget", targetId=target, flatten=True)

    def read(self, expression):
        reply = self.call("Runtime.evaluate", expression=expression, returnByValue=True)
        return reply.get("result", {}).get("value")

    def expect(self, expression, wanted):
        deadline = time.monotonic() + LONGEST_WAIT
        while (found := self.read(expression)) != wanted:
            if time.monotonic() > deadline:
                sys.exit(f"expected {wanted}, but the page has {found}")
            time.sleep(0.1)

    def click(self, label):
        button = f"""[...document.querySelectorAll('button')]
          .find(it => it.textContent.trim() == {json.dumps(label)})"""
        self.expect(f"!!{button}", True)
        self.read(f"{button}.click()")

    def press(self, key):
        for kind in ("keyDown", "keyUp"):
            self.call("Input.dispatchKeyEvent", type=kind, key=key)


def play(browser):
    # Chromium puts a site's first save on disk after five seconds, and the next much later.
    browser.click("Next visit")
    browser.click("Carry on")
    time.sleep(7)

    browser.click("Next visit")
    browser.click("Carry on")
    browser.click("Studio")
    browser.click("Take portrait")
    browser.click("Salon")
    browser.click("Trim")
    browser.read("document.querySelector('#stage').focus()")
    for key in ("ArrowLeft", " ", "ArrowLeft", " "):
        browser.press(key)
    time.sleep(5)
    patience, visit = browser.read(PROGRESS)
    assert patience != "Patience 110 of 110" and visit.startswith("Visit 3 "), (patience, visit)
    return [patience, visit]


def main():
    names = [os.environ.get("CHROME"), os.environ.get("CHROME_PATH"), "chromium", "google-chrome"]
    chromium = next(filter(None, (shutil.which(name) for name in names if name)), None)
    if chromium is None:
        with open(os.environ["SKIP_FILE"], "w") as reason:
            reason.write("Chromium wasn't found")
        return

    handler = functools.partial(QuietHandler, directory=os.environ["SITE"])
    server = http.server.ThreadingHTTPServer(("127.0.0.1", 0), handler)
    threading.Thread(target=server.serve_forever, daemon=True).start()
    url = f"http://127.0.0.1:{server.server_port}/"
    with tempfile.TemporaryDirectory(ignore_cleanup_errors=True) as profile:
        with Browser(chromium, profile) as browser:
            browser.open(url)
            progress = play(browser)

        with Browser(chromium, profile) as browser:
            browser.open(url)
            browser.expect(PROGRESS, progress)
            browser.click("Studio")
            browser.expect(ALBUM, "1 of 48 portraits")


main()
