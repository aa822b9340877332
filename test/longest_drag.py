#!/usr/bin/env python3
"""A drag from the wall that's too long for a drawing stops at 4,000 points. This prints its time."""

import time

import link
from chromium import eventually, open_page

# It scribbles on the frame, crosses the glass, and runs out on the far wall.
PATH = (
    [(-400, 100)]
    + [(-20, 100 + 20 * (step % 2)) for step in range(3900)]
    + [(1400, 600 + 20 * (step % 2)) for step in range(200)]
)


def points_used(tab):
    return len(link.points_of_only_mark(tab.code()))


for tool in ["Brush", "Shape"]:
    with open_page() as tab:
        tab.start_painting()
        tab.click(tool)
        mouse = tab.mouse_on_picture()

        start = time.monotonic()
        tab.call("Input.dispatchMouseEvent", **mouse("mousePressed", PATH[0]))
        for step, point in enumerate(PATH[1:]):
            # The answers have to be read now and then, or their pipe fills up.
            send = tab.send if step % 200 else tab.call
            send("Input.dispatchMouseEvent", **mouse("mouseMoved", point))
        tab.call("Input.dispatchMouseEvent", **mouse("mouseReleased", PATH[-1]))
        assert tab.becomes_true("location.hash && !document.querySelector('.gripped')")
        assert tab.becomes_true('document.body.innerText.includes("hold any more")')
        assert eventually(lambda: points_used(tab) == 4000), f"{tool} used {points_used(tab)}"
        print(f"{tool}: {time.monotonic() - start:.1f} s")
