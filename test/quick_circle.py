#!/usr/bin/env python3
"""A circle is round even if the page is busy while it's drawn.

A browser merges the moves that come while a page is busy. A page test waits after each move, so
it never sees that.
"""

import math

import link
from chromium import open_page

STEPS = 36

angles = [math.tau * step / STEPS for step in range(STEPS + 1)]
circle = [(400 + 200 * math.cos(angle), 350 + 200 * math.sin(angle)) for angle in angles]

with open_page() as tab:
    tab.start_painting()
    mouse = tab.mouse_on_picture()
    tab.call("Input.dispatchMouseEvent", **mouse("mousePressed", circle[0]))
    tab.send("Runtime.evaluate", expression="for (const end = Date.now() + 500; Date.now() < end;);")
    for point in circle[1:]:
        tab.send("Input.dispatchMouseEvent", **mouse("mouseMoved", point))
    tab.call("Input.dispatchMouseEvent", **mouse("mouseReleased", circle[-1]))
    assert tab.becomes_true("location.hash && !document.querySelector('.gripped')")
    dabs = link.points_of_only_mark(tab.code())

assert len(dabs) == len(circle), f"the circle has {len(dabs)} of its {len(circle)} points"
for dab, point in zip(dabs, circle):
    assert math.dist(dab, point) < 3, f"{point} was painted at {dab}"
