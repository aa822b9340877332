#!/usr/bin/env python3
"""A move of the pointer is no more work at the end of a long drag than at its start.

Work is counted in blocks of JavaScript that are run, so it doesn't depend on the machine's speed.
"""

import json

import link
from chromium import button, eventually, open_page

FISH = "AQEAAAIAAQYCAAACDWFEHQFE"
SECONDS = 14

# Optimized code leaves some calls out of the count.
NO_OPTIMIZING = "--js-flags=--max-opt=1"

# Frames and timers would add work of their own, at times that differ from run to run.
STOP_TIME = """new Promise(resolve => {
  const frame = requestAnimationFrame;
  requestAnimationFrame = setTimeout = () => 0;
  frame(() => frame(resolve));
})"""

# One event for several moves, as a browser makes when they come during a frame.
MERGED_MOVE = """{
  const move = ({x, y}, coalescedEvents = []) => new PointerEvent("pointermove", {
    pointerId: 1, clientX: x, clientY: y, buttons: 1, bubbles: true, coalescedEvents,
  });
  const path = %s;
  document.querySelector("canvas").dispatchEvent(move(path.at(-1), path.map(at => move(at))));
}"""


def scribble(rate):
    times = [step / rate for step in range(SECONDS * rate)]
    return [(112 + abs(2000 * time % 1600 - 800), 100 + 40 * time) for time in times]


def open_paintbox(tab, code, tool):
    # Blocks are counted only in code that's loaded afterward.
    tab.call("Profiler.enable")
    tab.call("Profiler.startPreciseCoverage", callCount=True, detailed=True)
    assert tab.becomes_true(f"!!{button('Paint')}"), "the page didn't start"
    tab.call("Page.navigate", url=tab.evaluate("location.origin") + f"/?counted#{code}")
    assert tab.becomes_true("document.body?.innerText.includes('A drawing is hidden')")
    tab.start_painting()
    tab.click(tool)
    tab.evaluate(STOP_TIME)


def blocks_since_last_asked(tab):
    scripts = tab.call("Profiler.takePreciseCoverage")["result"]
    functions = [function for it in scripts if it["url"] for function in it["functions"]]
    return sum(block["count"] for function in functions for block in function["ranges"])


def drag_and_lift(tab, path):
    """Returns the work for one move, in the path's first tenth and in its last."""
    mouse = tab.mouse_on_picture()

    def work_for_event(points):
        blocks_since_last_asked(tab)
        tab.evaluate(MERGED_MOVE % json.dumps([mouse("mouseMoved", point) for point in points]))
        return blocks_since_last_asked(tab)

    # The page also looks over the drawing once for each event, and taking one event from another
    # leaves that out.
    def work_for_move(points):
        few, many = points[:10], points[10:]
        for_few = work_for_event(few)
        return round((work_for_event(many) - for_few) / (len(many) - len(few)))

    tenth = len(path) // 10
    tab.call("Input.dispatchMouseEvent", **mouse("mousePressed", path[0]))
    first = work_for_move(path[1:tenth])
    work_for_event(path[tenth:-tenth])
    last = work_for_move(path[-tenth:])
    tab.call("Input.dispatchMouseEvent", **mouse("mouseReleased", path[-1]))
    assert tab.becomes_true("!document.querySelector('.gripped')")
    return first, last


def check_it_is_one_step(tab, before):
    after = tab.code()
    tab.click("Undo")
    assert eventually(lambda: tab.code() == before), "Undo didn't take all of it back"
    assert tab.evaluate(f"{button('Undo')}.disabled")
    tab.click("Redo")
    assert eventually(lambda: tab.code() == after), "Redo didn't bring all of it back"


DRAGS = {
    "Brush, at 1,000 moves a second": ("Brush", scribble(1000), [2, 3500]),
    "Brush, at 125 moves a second": ("Brush", scribble(125), [2, 1750]),
    "Shape, at 1,000 moves a second": ("Shape", scribble(1000), [2, 3500]),
}

growing = []
for name, (tool, path, points) in DRAGS.items():
    with open_page(NO_OPTIMIZING) as tab:
        open_paintbox(tab, FISH, tool)
        first, last = drag_and_lift(tab, path)
        assert eventually(lambda: link.points_per_mark(tab.code()) == points), name
        check_it_is_one_step(tab, FISH)

    print(f"{name}: {first:,} blocks a move at first, and {last:,} at last")
    if not 0 < last <= 2 * first:
        growing.append(name)

assert not growing, f"a move's work grows with the drag: {growing}"
