#!/usr/bin/env python3
"""Links of 4,000 points that were built to be slow still open. This prints each one's pause."""

import base64

from chromium import open_page

RUBY, BROAD, MIRRORED, SHAPE, WORDS = 1, 2, 1, 255, 254
EIGHT = 35

CORNERS = [(0, 32), (1024, 32), (1024, 736), (0, 736)]
ZIGZAG = [(1024 * (step % 2), 32 + step * 277 % 704) for step in range(4000)]
WIDEST_TRIANGLE = [(-64, -64), (1088, 32), (0, 1088)]


def dab(x, y):
    return ((x + 64) * 4096 + y + 64).to_bytes(3, "big")


def dabs(points):
    return len(points).to_bytes(2, "big") + b"".join(dab(*point) for point in points)


def code_of(marks):
    whole = bytes([1, 0, 0, 0, 2]) + len(marks).to_bytes(2, "big") + b"".join(marks)
    return base64.urlsafe_b64encode(whole).decode().rstrip("=")


DRAWINGS = {
    "one stroke": [bytes([RUBY, BROAD, MIRRORED]) + dabs(ZIGZAG)],
    "one shape": [bytes([SHAPE, RUBY, MIRRORED]) + dabs(ZIGZAG)],
    "1,000 whole panes": [bytes([SHAPE, RUBY, MIRRORED]) + dabs(CORNERS)] * 1000,
    "1,333 triangles": [bytes([SHAPE, RUBY, MIRRORED]) + dabs(WIDEST_TRIANGLE)] * 1333,
    "400 letters": [bytes([WORDS, RUBY, BROAD]) + dab(512, 384) + bytes([1, EIGHT])] * 400,
}

# The time until the third frame after the link is opened, by when it has been painted.
OPEN = """{
  const [start, frame] = [performance.now(), () => new Promise(requestAnimationFrame)];
  self.pause = 0;
  onhashchange = () => frame().then(frame).then(frame).then(() => pause = performance.now() - start);
  location.hash = "%s";
}"""

with open_page() as tab:
    tab.start_painting()
    for name, marks in DRAWINGS.items():
        code = code_of(marks)
        tab.evaluate(OPEN % code)
        assert tab.becomes_true("pause"), f"{name} never showed"
        assert tab.evaluate("location.hash") == f"#{code}", f"{name} was refused"
        assert tab.evaluate("document.body.innerText.includes('A drawing is hidden')")
        print(f"{name}: {tab.evaluate('pause') / 1000:.1f} s, {len(code):,} characters")

    # The last of those has the most placings that a name can have.
    name = " / ".join("8" * 400)
    assert tab.evaluate("document.title") == "The Noodle Window"
    tab.evaluate("document.querySelector('.rests button:last-of-type').click()")
    assert tab.becomes_true("document.body.innerText.includes('A hand-painted window')")
    assert tab.evaluate("document.title") == f"{name[:59]}… - The Noodle Window"
    assert tab.evaluate("document.querySelector('canvas').ariaLabel").endswith(f"says: {name}")
