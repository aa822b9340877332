#!/usr/bin/env python3
"""Links of 4,000 points that were built to be slow still open. This prints each one's pause."""

import link
from chromium import open_page

RUBY, BROAD, MIRRORED = 1, 2, 1
EIGHT = 35

CORNERS = [(0, 32), (1024, 32), (1024, 736), (0, 736)]
ZIGZAG = [(1024 * (step % 2), 32 + step * 277 % 704) for step in range(4000)]
WIDEST_TRIANGLE = [(-64, -64), (1088, 32), (0, 1088)]

DRAWINGS = {
    "one stroke": [link.stroke(RUBY, BROAD, MIRRORED, ZIGZAG)],
    "one shape": [link.shape(RUBY, MIRRORED, ZIGZAG)],
    "1,000 whole panes": [link.shape(RUBY, MIRRORED, CORNERS)] * 1000,
    "1,333 triangles": [link.shape(RUBY, MIRRORED, WIDEST_TRIANGLE)] * 1333,
    "400 letters": [link.words(RUBY, BROAD, (512, 384), [EIGHT])] * 400,
}

# The time until the third frame after the link is opened, by when it has been painted.
OPEN = """{
  const [start, frame] = [performance.now(), () => new Promise(requestAnimationFrame)];
  self.pause = 0;
  onhashchange = () => frame().then(frame).then(frame).then(() => pause = performance.now() - start);
  location.hash = "%s";
}"""

with open_page() as tab:
    tab.start_painting()
    for name, marks in DRAWINGS.items():
        code = link.code_of(marks)
        tab.evaluate(OPEN % code)
        assert tab.becomes_true("pause"), f"{name} never showed"
        assert tab.code() == code, f"{name} was refused"
        assert tab.evaluate("document.body.innerText.includes('A drawing is hidden')")
        print(f"{name}: {tab.evaluate('pause') / 1000:.1f} s, {len(code):,} characters")

    # The last of those has the most placings that a name can have.
    name = " / ".join("8" * 400)
    assert tab.evaluate("document.title") == "The Noodle Window"
    tab.click("1,024 strands")
    assert tab.becomes_true("document.body.innerText.includes('A hand-painted window')")
    assert tab.evaluate("document.title") == f"{name[:59]}… - The Noodle Window"
    assert tab.evaluate("document.querySelector('canvas').ariaLabel").endswith(f"says: {name}")
