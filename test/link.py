"""Packs and unpacks a link's code, by the format that site/src/link.stet describes."""

import base64

SHAPE_TAG, WORDS_TAG = 255, 254

# The version, the design, whether it's plain, and the seed.
HEAD = bytes([1, 0, 0, 0, 2])


def _dab(x, y):
    return ((x + 64) * 4096 + y + 64).to_bytes(3, "big")


def _dabs(points):
    return len(points).to_bytes(2, "big") + b"".join(_dab(*point) for point in points)


def stroke(hue, breadth, is_mirrored, points):
    return bytes([hue, breadth, is_mirrored]) + _dabs(points)


def shape(hue, is_mirrored, points):
    return bytes([SHAPE_TAG, hue, is_mirrored]) + _dabs(points)


def words(hue, breadth, center, letters):
    return bytes([WORDS_TAG, hue, breadth]) + _dab(*center) + bytes([len(letters), *letters])


def code_of(marks):
    whole = HEAD + len(marks).to_bytes(2, "big") + b"".join(marks)
    return base64.urlsafe_b64encode(whole).decode().rstrip("=")


def points_of_only_mark(code):
    """The mark has to be a stroke or a shape. Either has five bytes before its points."""
    whole = base64.urlsafe_b64decode(code + "==")
    count, mark = whole[len(HEAD) :][:2], whole[len(HEAD) + 2 :]
    assert int.from_bytes(count, "big") == 1, "the link doesn't have just one mark"
    numbers = [int.from_bytes(mark[at : at + 3], "big") for at in range(5, len(mark), 3)]
    return [(number // 4096 - 64, number % 4096 - 64) for number in numbers]


def points_per_mark(code):
    """The marks have to be strokes or shapes."""
    marks, counts = base64.urlsafe_b64decode(code + "==")[len(HEAD) + 2 :], []
    while marks:
        counts.append(int.from_bytes(marks[3:5], "big"))
        marks = marks[5 + 3 * counts[-1] :]
    return counts
