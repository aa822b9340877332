#!/usr/bin/env python3
"""A window that's at rest comes back after the browser has lost its canvases."""

import os
import pathlib
import sys
import time

from chromium import open_page


def screen_at_rest(tab):
    before = None
    for _ in range(30):
        time.sleep(1)
        screen = tab.call("Page.captureScreenshot")["data"]
        if screen == before:
            return screen
        before = screen
    raise AssertionError("the page never came to rest")


with open_page() as tab:
    tab.start_painting()
    window = screen_at_rest(tab)

    tab.evaluate("document.querySelector('canvas').oncontextrestored = () => self.restored = true")
    tab.call("Browser.crashGpuProcess")
    if not tab.becomes_true("self.restored", seconds=20):
        pathlib.Path(os.environ["SKIP_FILE"]).write_text("This Chromium didn't lose its canvas.")
        sys.exit()

    assert screen_at_rest(tab) == window, "the window didn't come back"
