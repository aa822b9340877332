#!/usr/bin/env python3
"""A drag from the wall that's too long for a drawing stops at 4,000 points. This prints its time."""

import time

from chromium import open_page

BUTTON = "[...document.querySelectorAll('button')].find(it => it.innerText == '%s')"

# It scribbles on the frame, crosses the glass, and runs out on the far wall.
PATH = (
    [(-400, 100)]
    + [(-20, 100 + 20 * (step % 2)) for step in range(3900)]
    + [(1400, 600 + 20 * (step % 2)) for step in range(200)]
)

for tool in ["Brush", "Shape"]:
    with open_page() as tab:
        tab.start_painting()
        tab.evaluate(f"{BUTTON % tool}.click()")
        mouse = tab.mouse_on_picture()

        start = time.monotonic()
        tab.call("Input.dispatchMouseEvent", **mouse("mousePressed", PATH[0]))
        for step, point in enumerate(PATH[1:]):
            # The answers have to be read now and then, or their pipe fills up.
            send = tab.send if step % 200 else tab.call
            send("Input.dispatchMouseEvent", **mouse("mouseMoved", point))
        tab.call("Input.dispatchMouseEvent", **mouse("mouseReleased", PATH[-1]))
        assert tab.becomes_true("location.hash && !document.querySelector('.gripped')")
        assert tab.becomes_true('document.body.innerText.includes("hold any more")')

        # The link's head and the one mark's take 12 bytes, and a point takes 3.
        size = "(atob(location.hash.slice(1).replaceAll('-', '+').replaceAll('_', '/')).length - 12)"
        assert tab.becomes_true(f"{size} == 3 * 4000"), f"{tool} used {tab.evaluate(size) / 3} points"
        print(f"{tool}: {time.monotonic() - start:.1f} s")
