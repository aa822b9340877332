"""Drives the built page in Chromium, in real time, for what a page test can't do."""

import contextlib
import functools
import http.server
import json
import os
import shutil
import subprocess
import tempfile
import threading
import time

# Chromium reads commands from descriptor 3, and answers on descriptor 4.
LAUNCH = 'exec "$@" --headless --no-sandbox --remote-debugging-pipe 3<&0 4>&1 >/dev/null 2>&1'


def button(label):
    """A JavaScript expression for the button that has this label."""
    buttons = "[...document.querySelectorAll('button')]"
    return f"{buttons}.find(it => (it.ariaLabel ?? it.innerText) == {json.dumps(label)})"


def eventually(is_true, seconds=40):
    deadline = time.monotonic() + seconds
    while not is_true():
        if time.monotonic() > deadline:
            return False
        time.sleep(0.2)
    return True


class QuietHandler(http.server.SimpleHTTPRequestHandler):
    def log_message(self, *_):
        pass


class Tab:
    def __init__(self, browser):
        self.browser, self.last_id, self.unread, self.session = browser, 0, b"", {}
        target = self.call("Target.createTarget", url="about:blank")
        self.session = self.call("Target.attachToTarget", flatten=True, **target)

    def send(self, method, **params):
        """Sends a command of the DevTools protocol, and doesn't wait for its answer."""
        self.last_id += 1
        command = dict(id=self.last_id, method=method, params=params, **self.session)
        self.browser.stdin.write(json.dumps(command).encode() + b"\0")
        self.browser.stdin.flush()

    def call(self, method, **params):
        self.send(method, **params)
        while True:
            while b"\0" not in self.unread:
                more = self.browser.stdout.read1()
                assert more, "Chromium has gone"
                self.unread += more
            message, self.unread = self.unread.split(b"\0", 1)
            answer = json.loads(message)
            if answer.get("id") == self.last_id:
                assert "error" not in answer, answer
                return answer["result"]

    def evaluate(self, script):
        answer = self.call(
            "Runtime.evaluate", expression=script, returnByValue=True, awaitPromise=True
        )
        assert "exceptionDetails" not in answer, answer
        return answer["result"].get("value")

    def becomes_true(self, condition, seconds=40):
        return eventually(lambda: self.evaluate(condition), seconds)

    def click(self, label):
        """This leaves the pointer and the focus where they are."""
        self.evaluate(f"{button(label)}.click()")

    def code(self):
        return self.evaluate("location.hash.slice(1)")

    def start_painting(self):
        assert self.becomes_true(f"!!{button('Paint')}"), "the page didn't start"
        self.click("Paint")
        assert self.becomes_true("document.body.innerText.includes('Paint on the glass')")

    def mouse_on_picture(self):
        """Returns a function that makes a mouse event at a point of the finished window."""
        # The canvas shows a height of 1,040, centered on column 512 and row 480.
        box = self.evaluate("document.querySelector('canvas').getBoundingClientRect().toJSON()")
        scale = box["height"] / 1040

        def mouse(kind, point):
            x = box["x"] + box["width"] / 2 + (point[0] - 512) * scale
            y = box["y"] + box["height"] / 2 + (point[1] - 480) * scale
            return dict(type=kind, x=x, y=y, button="left", clickCount=1)

        return mouse


@contextlib.contextmanager
def open_page(*flags):
    names = [os.environ.get("CHROME_PATH", ""), "chromium", "chromium-browser", "google-chrome"]
    program = next(filter(shutil.which, names), None)
    assert program, "put Chromium on PATH, or set CHROME_PATH"

    handler = functools.partial(QuietHandler, directory=os.environ["SITE"])
    server = http.server.ThreadingHTTPServer(("127.0.0.1", 0), handler)
    threading.Thread(target=server.serve_forever, daemon=True).start()
    with tempfile.TemporaryDirectory(ignore_cleanup_errors=True) as profile:
        command = ["sh", "-c", LAUNCH, "sh", program, f"--user-data-dir={profile}", *flags]
        with subprocess.Popen(command, stdin=subprocess.PIPE, stdout=subprocess.PIPE) as browser:
            try:
                tab = Tab(browser)
                screen = dict(width=1000, height=640, deviceScaleFactor=1, mobile=False)
                tab.call("Emulation.setDeviceMetricsOverride", **screen)
                tab.call("Page.navigate", url=f"http://127.0.0.1:{server.server_port}/")
                yield tab
            finally:
                browser.terminate()
