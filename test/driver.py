"""Serves the built site, and drives Chromium over its debugging pipe, for the scripts here."""
import contextlib
import fcntl
import functools
import http.server
import json
import os
import shutil
import signal
import subprocess
import sys
import tempfile
import threading
import time

LONGEST_WAIT = 30

# The saved herd's text, as an expression for the page to read or assign to.
SAVE = "localStorage[Object.keys(localStorage).find(key => key.endsWith('/herd'))]"


class QuietHandler(http.server.SimpleHTTPRequestHandler):
    def log_message(self, *_):
        pass


class Browser:
    def __init__(self, profile):
        chromium = chromium_or_skip()
        commands, self.commands = os.pipe()
        self.replies, replies = os.pipe()
        # Chromium wants its ends at 3 and 4, so they're first moved out of the way.
        ends = [fcntl.fcntl(end, fcntl.F_DUPFD, 10) for end in (commands, replies)]
        self.process = subprocess.Popen(
            ["bash", "-c", f'exec "$@" 3<&{ends[0]} 4>&{ends[1]}', "-", chromium, "--headless",
             "--no-sandbox", "--disable-gpu", "--disable-background-networking",
             "--window-size=1280,900", "--remote-debugging-pipe", f"--user-data-dir={profile}"],
            pass_fds=ends, start_new_session=True,
            stdout=subprocess.DEVNULL, stderr=subprocess.DEVNULL)
        for end in (commands, replies, *ends):
            os.close(end)
        self.count, self.unread, self.session = 0, b"", {}

    def __enter__(self):
        return self

    def __exit__(self, *_):
        os.killpg(self.process.pid, signal.SIGKILL)
        self.process.wait()

    def call(self, method, **params):
        self.count += 1
        command = {"id": self.count, "method": method, "params": params, **self.session}
        os.write(self.commands, json.dumps(command).encode() + b"\0")
        while True:
            while b"\0" not in self.unread:
                self.unread += os.read(self.replies, 1 << 16) or sys.exit("Chromium has gone")
            text, self.unread = self.unread.split(b"\0", 1)
            reply = json.loads(text)
            if reply.get("id") == self.count:
                return reply.get("result", {})

    def open(self, url):
        target = self.call("Target.createTarget", url=url)["targetId"]
        self.session = self.call("Target.attachToTarget", targetId=target, flatten=True)

    def read(self, expression):
        reply = self.call(
            "Runtime.evaluate", expression=expression, returnByValue=True, awaitPromise=True)
        return reply.get("result", {}).get("value")

    def expect(self, expression, wanted):
        deadline = time.monotonic() + LONGEST_WAIT
        while (found := self.read(expression)) != wanted:
            if time.monotonic() > deadline:
                sys.exit(f"expected {wanted}, but the page has {found}")
            time.sleep(0.1)

    def saved_pig(self, index):
        return json.loads(self.read(SAVE))["pigs"][index][1]

    def click(self, label):
        button = f"""[...document.querySelectorAll('button')]
          .find(it => it.textContent.trim() == {json.dumps(label)})"""
        self.expect(f"!!{button}", True)
        self.read(f"{button}.click()")

    def press(self, key):
        for kind in ("keyDown", "keyUp"):
            self.call("Input.dispatchKeyEvent", type=kind, key=key)

    def resize(self, width, height):
        self.call("Emulation.setDeviceMetricsOverride",
                  width=width, height=height, deviceScaleFactor=1, mobile=False)

    def mouse(self, kind, point, button="left", held=0):
        """`held` has a bit for each button that's down afterward: 1 for the left, 2 for the right."""
        self.call("Input.dispatchMouseEvent", type=f"mouse{kind}", x=point[0], y=point[1],
                  button=button, buttons=held, clickCount=int(kind != "Moved"))

    def touch(self, kind, fingers):
        points = [{"id": id, "x": x, "y": y} for id, (x, y) in fingers.items()]
        self.call("Input.dispatchTouchEvent", type=f"touch{kind}", touchPoints=points)
        self.wait_for_frame()

    def scroll(self, top):
        self.read(f"scrollTo(0, {top})")
        self.wait_for_frame()

    def wait_for_frame(self):
        self.read("new Promise(go => requestAnimationFrame(() => setTimeout(go)))")


@contextlib.contextmanager
def start_browser():
    """Chromium with a new profile, which is thrown away afterward."""
    with new_profile() as profile, Browser(profile) as browser:
        yield browser


def new_profile():
    return tempfile.TemporaryDirectory(ignore_cleanup_errors=True)


def chromium_or_skip():
    names = [os.environ.get("CHROME"), os.environ.get("CHROME_PATH"), "chromium", "google-chrome"]
    chromium = next(filter(None, (shutil.which(name) for name in names if name)), None)
    if chromium is None:
        with open(os.environ["SKIP_FILE"], "w") as reason:
            reason.write("Chromium wasn't found")
        sys.exit()
    return chromium


def serve_site():
    handler = functools.partial(QuietHandler, directory=os.environ["SITE"])
    server = http.server.ThreadingHTTPServer(("127.0.0.1", 0), handler)
    threading.Thread(target=server.serve_forever, daemon=True).start()
    return f"http://127.0.0.1:{server.server_port}/"
