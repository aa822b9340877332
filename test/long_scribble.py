#!/usr/bin/env python3
"""With any tool, a move of the pointer is about as much work late in a long drag as early in it.

Work is counted in blocks of JavaScript that are run, so it doesn't depend on the machine's speed.
"""

import json

import link
from chromium import button, eventually, open_page

FISH = "AQEAAAIAAQYCAAACDWFEHQFE"

# Optimized code leaves some calls out of the count.
NO_OPTIMIZING = "--js-flags=--max-opt=1"

# Frames and timers would add work of their own, at times that differ from run to run.
STOP_TIME = """new Promise(resolve => {
  const frame = requestAnimationFrame;
  requestAnimationFrame = setTimeout = () => 0;
  frame(() => frame(resolve));
})"""

# One event for several moves, as a browser makes when they come during a frame.
MERGED_MOVE = """{
  const move = ({x, y}, coalescedEvents = []) => new PointerEvent("pointermove", {
    pointerId: 1, clientX: x, clientY: y, buttons: 1, bubbles: true, coalescedEvents,
  });
  const path = %s;
  document.querySelector("canvas").dispatchEvent(move(path.at(-1), path.map(at => move(at))));
}"""


def scribble(rate, seconds=14):
    times = [step / rate for step in range(seconds * rate)]
    return [(112 + abs(2000 * time % 1600 - 800), 100 + 40 * time) for time in times]


def zigzag(columns, count):
    return [(columns[step % 2], 100 + step // 10) for step in range(count)]


def open_paintbox(tab):
    # Blocks are counted only in code that's loaded afterward.
    tab.call("Profiler.enable")
    tab.call("Profiler.startPreciseCoverage", callCount=True, detailed=True)
    assert tab.becomes_true(f"!!{button('Paint')}"), "the page didn't start"
    tab.call("Page.navigate", url=tab.evaluate("location.origin") + f"/?counted#{FISH}")
    assert tab.becomes_true("document.body?.innerText.includes('A drawing is hidden')")
    tab.start_painting()
    tab.evaluate(STOP_TIME)


def blocks_since_last_asked(tab):
    scripts = tab.call("Profiler.takePreciseCoverage")["result"]
    functions = [function for it in scripts if it["url"] for function in it["functions"]]
    return sum(block["count"] for function in functions for block in function["ranges"])


def drag_and_lift(tab, path):
    """Returns the work that's done in the path's first tenth, and in its last."""
    mouse = tab.mouse_on_picture()

    def work_for_event(points):
        blocks_since_last_asked(tab)
        tab.evaluate(MERGED_MOVE % json.dumps([mouse("mouseMoved", point) for point in points]))
        return blocks_since_last_asked(tab)

    # Taking one event from another leaves out what's done only once for each.
    def work_along(points):
        few, many = points[:10], points[10:]
        for_few = work_for_event(few)
        for_move = (work_for_event(many) - for_few) // (len(many) - len(few))
        return {"a move": for_move, "an event": for_few}

    tenth = len(path) // 10
    tab.call("Input.dispatchMouseEvent", **mouse("mousePressed", path[0]))
    first = work_along(path[1:tenth])
    work_for_event(path[tenth:-tenth])
    last = work_along(path[-tenth:])
    tab.call("Input.dispatchMouseEvent", **mouse("mouseReleased", path[-1]))
    assert tab.becomes_true("!document.querySelector('.gripped')")
    return first, last


def undo_redo_and_undo(tab):
    for label, code in [("Undo", FISH), ("Redo", tab.code()), ("Undo", FISH)]:
        tab.click(label)
        assert eventually(lambda: tab.code() == code), f"{label} didn't cover the whole drag"
        assert tab.evaluate(f"{button(label)}.disabled"), "the drag was more than one step"


# Each path has the points of the mark that it makes, if it makes one.
PATHS = {
    "1,000 moves a second": (scribble(1000), [3500]),
    "125 moves a second": (scribble(125), [1750]),
    "running out of points": (zigzag([200, 220], 5000), [3998]),
    "ending in a tremble": (zigzag([200, 220], 3000) + [(500, 500), (501, 500)] * 500, [3001]),
    "staying on the wall": (zigzag([-20, -40], 3500), []),
    "coming from the wall": (zigzag([-20, -40], 5) + zigzag([200, 220], 3495), [3500]),
    "leaving for the wall": (zigzag([200, 220], 1500) + zigzag([-20, -40], 2000), [3500]),
}

growing = []
for tool in ["Brush", "Shape", "Words"]:
    with open_page(NO_OPTIMIZING) as tab:
        open_paintbox(tab)
        tab.click(tool)
        for name, (path, points) in PATHS.items():
            first, last = drag_and_lift(tab, path)

            # An outline is closed afresh after each event, for the address and the caption.
            units = ["a move"] if tool == "Shape" else ["a move", "an event"]
            for unit in units:
                report = f"{tool}, {name}: {unit} ran {first[unit]:,} blocks, then {last[unit]:,}"
                print(report)
                if not 0 < last[unit] <= 2 * first[unit]:
                    growing.append(report)

            made = [] if tool == "Words" else points
            assert eventually(lambda: link.points_per_mark(tab.code()) == [2] + made), (tool, name)
            if made:
                undo_redo_and_undo(tab)

assert not growing, "the work grows with the drag:\n" + "\n".join(growing)
