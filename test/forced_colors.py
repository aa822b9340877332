#!/usr/bin/env python3
"""The paintbox can be read in a high contrast theme, which a page test can't turn on."""

import math

from chromium import button, open_page

COLORS = {
    "Lead": (24, 17, 26),
    "Ruby": (232, 32, 56),
    "Orange": (255, 116, 24),
    "Amber": (250, 168, 34),
    "Gold": (255, 218, 70),
    "Lime": (150, 214, 62),
    "Jade": (22, 170, 104),
    "Teal": (14, 150, 170),
    "Sky": (96, 204, 246),
    "Cobalt": (34, 88, 214),
    "Midnight": (34, 38, 138),
    "Violet": (126, 60, 204),
    "Rose": (255, 112, 168),
    "Pearl": (255, 244, 220),
}
SIZES = ["Fine brush", "Medium brush", "Broad brush"]

LABELS = "[...document.querySelectorAll('.paintbox %s')].map(it => it.ariaLabel ?? it.innerText)"

# The browser decodes its own screenshot, into four numbers for each pixel.
PIXELS = """(async () => {
  const picture = await createImageBitmap(new Blob([Uint8Array.from(atob("%s"), c => c.charCodeAt(0))]));
  const pen = new OffscreenCanvas(picture.width, picture.height).getContext("2d");
  pen.drawImage(picture, 0, 0);
  return [...pen.getImageData(0, 0, picture.width, picture.height).data];
})()"""

AT_REST = "Promise.allSettled(document.getAnimations().map(it => it.finished)).then(() => true)"


def pick(tab, label):
    """This leaves the pointer and the focus alone, so neither can be mistaken for the pick."""
    tab.click(label)
    assert tab.becomes_true(f"{button(label)}.ariaPressed == 'true'")


def look_at(tab, label, margin=0):
    """The rows of pixels that show a button."""
    tab.evaluate(AT_REST)
    box = tab.evaluate(f"{button(label)}.getBoundingClientRect().toJSON()")
    x, y = (round(box[side]) - margin for side in ["x", "y"])
    width, height = (round(box[side]) + 2 * margin for side in ["width", "height"])
    clip = dict(x=x, y=y, width=width, height=height, scale=1)
    numbers = tab.evaluate(PIXELS % tab.call("Page.captureScreenshot", clip=clip)["data"])
    pixels = [numbers[at : at + 3] for at in range(0, len(numbers), 4)]
    return [pixels[at : at + width] for at in range(0, len(pixels), width)]


def stands_out(one, other):
    return math.dist(one, other) > 150


def check_colors(tab):
    for label, color in COLORS.items():
        # This is clear of the shine, which is at the top left.
        rows = look_at(tab, label)
        shown = rows[len(rows) * 2 // 3][len(rows) * 2 // 3]
        assert math.dist(shown, color) < 10, f"{label} shows as {shown}"


def check_sizes(tab):
    widths = []
    for label in SIZES:
        rows = look_at(tab, label)
        middle = rows[len(rows) // 2][4:-4]
        widths.append(sum(stands_out(pixel, middle[0]) for pixel in middle))
    assert 0 < widths[0] < widths[1] < widths[2], f"the dots' widths are {widths}"


def check_pick_shows(tab, label, other):
    pick(tab, other)
    check_change_shows(tab, label, "click()")


def check_change_shows(tab, label, call, least=100):
    before = sum(look_at(tab, label, margin=4), [])
    tab.evaluate(f"{button(label)}.{call}")
    after = sum(look_at(tab, label, margin=4), [])
    changed = sum(map(stands_out, before, after))
    assert changed > least, f"{call} on {label} plainly changes only {changed} pixels"


def check_every_button(tab):
    """Whatever buttons there are, none is blank, and each shows if it's picked or has the focus."""
    for label in tab.evaluate(LABELS % "button"):
        rows = look_at(tab, label, margin=4)
        inside = [pixel for row in rows[10:-10] for pixel in row[10:-10]]
        assert any(math.dist(pixel, rows[0][0]) > 30 for pixel in inside), f"{label} is blank"

    for label in tab.evaluate(LABELS % "[aria-pressed=false]"):
        check_change_shows(tab, label, "click()")
        check_change_shows(tab, label, "focus({ focusVisible: true })", least=40)

        # A second click turns Mirror and Plain glass off again, for the next theme.
        tab.evaluate(f"{button(label)}.click(), document.activeElement.blur()")


with open_page() as tab:
    tab.start_painting()
    for theme in ["light", "dark"]:
        media = {"forced-colors": "active", "prefers-color-scheme": theme}
        features = [dict(name=name, value=value) for name, value in media.items()]
        tab.call("Emulation.setEmulatedMedia", features=features)
        check_every_button(tab)
        for label in ["Ruby", "Medium brush"]:
            pick(tab, label)
        check_colors(tab)
        check_sizes(tab)
        for label in ["Ruby", "Lead", "Pearl"]:
            check_pick_shows(tab, label, other="Gold")
        check_pick_shows(tab, "Medium brush", other="Fine brush")
