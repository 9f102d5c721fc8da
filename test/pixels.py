#!/usr/bin/env python3
"""Checks that the outlines, the green ring, the gold, a win's fee, the ink and her face can really be seen.

A page test finds an element even if it's transparent or covered. So this has `stet eval` take the
pictures in site/src/camera.tests, and looks at their pixels.
"""
import math
import re
import struct
import subprocess
import sys
import zlib

# Each die's half width, half height and corner radius.
DIES = {
    (54, 54, 54): "date circle",
    (92, 27, 8): "wavy lines",
    (66, 26, 5): "hand stamp",
    (33, 33, 33): "cork",
    (70, 48, 48): "obliterator",
}
HEAD_RADIUS = 38


def read_png(path):
    """Returns a screenshot's rows of bytes, and the number of bytes in a pixel."""
    with open(path, "rb") as file:
        data = file.read()
    width, height, depth, kind = struct.unpack(">IIBB", data[16:26])
    assert depth == 8
    step = {2: 3, 6: 4}[kind]

    at, packed = 8, b""
    while at < len(data):
        size, name = struct.unpack(">I4s", data[at : at + 8])
        if name == b"IDAT":
            packed += data[at + 8 : at + 8 + size]
        at += size + 12

    raw, length = zlib.decompress(packed), width * step
    rows, above = [], bytes(length)
    for start in range(0, height * (length + 1), length + 1):
        method, row = raw[start], bytearray(raw[start + 1 : start + 1 + length])
        for i, up in enumerate(above):
            left, corner = (row[i - step], above[i - step]) if i >= step else (0, 0)
            if method == 4:
                guess = min(left, up, corner, key=lambda it: abs(left + up - corner - it))
            else:
                guess = (0, left, up, (left + up) // 2)[method]
            row[i] = (row[i] + guess) % 256
        rows.append(row)
        above = row
    return rows, step


class Picture:
    """A screenshot that's read in the stamp's own coordinates."""

    def __init__(self, name, left, top, scale):
        self.left, self.top, self.scale = left, top, scale
        self.rows, self.step = read_png(f"tmp/screenshots/{name}.png")

    def color_at(self, x, y):
        at, row = int(self.left + x * self.scale) * self.step, int(self.top + y * self.scale)
        assert at >= 0 and row >= 0, "the stamp is outside the window"
        return self.rows[row][at : at + 3]

    def share(self, points, has_color):
        return sum(has_color(*self.color_at(x, y)) for x, y in points) / len(points)


def rim(x, y, tilt, half_width, half_height, corner):
    """Returns points all around a mark's edge, as far as it's on the stamp."""
    across, down = int(half_width - corner), int(half_height - corner)
    bend = [i / corner for i in range(int(corner * math.pi / 2))]
    quarter = (
        [(i, half_height) for i in range(across)]
        + [(half_width, i) for i in range(down)]
        + [(across + corner * math.cos(a), down + corner * math.sin(a)) for a in bend]
    )
    cos, sin = math.cos(math.radians(tilt)), math.sin(math.radians(tilt))
    whole = [(u * i, v * j) for u, v in quarter for i in (-1, 1) for j in (-1, 1)]
    placed = [(x + u * cos - v * sin, y + u * sin + v * cos) for u, v in whole]
    return [(u, v) for u, v in placed if 0 <= u <= 460 and 0 <= v <= 560]


def outline_share(picture, *mark):
    return picture.share(rim(*mark), lambda r, g, b: r > 200 and g < 90 and b < 90)


def ring_share(picture, x, y):
    radius = HEAD_RADIUS + 5
    return picture.share(rim(x, y, 0, radius, radius, radius), lambda r, g, b: g > max(r, b) + 60)


def is_gold(r, g, b):
    return r > 220 and 160 < g < 220 and b < 100


def gold_share(picture, x, y, radius):
    circle = rim(x, y, 0, radius, radius, radius)
    return picture.share(circle, is_gold)


def fee_share(picture, x, y):
    """Goes by the least seen of the four characters of "+200", whose baseline has its middle here."""
    cells = [
        [(x + left + u, y - v) for u in range(23) for v in range(32)] for left in (-46, -22, 1, 24)
    ]
    return min(picture.share(cell, is_gold) for cell in cells)


def ink_share(picture, x, y, *shape):
    edge, parts = rim(x, y, *shape), [i / 20 for i in range(1, 20)]
    inside = [(x + (u - x) * part, y + (v - y) * part) for u, v in edge for part in parts]
    return picture.share(inside, lambda r, g, b: r < 165)


def stamper_share(picture, x, y):
    """The top of the block is pale, so whatever is dark beside its handle is the ink below."""
    top = [(x + side * u, y + v) for side in (-1, 1) for u in range(25, 45) for v in range(-20, 20)]
    return picture.share(top, lambda r, g, b: r < 150)


def mouth_share(picture, x, y):
    lips = [(x + across, y + down) for across in range(-5, 6) for down in range(20, 27)]
    return picture.share(lips, lambda r, g, b: r > g + 15 and g < 130)


# How each thing is measured, and the share of its points that must have its color. An outline's
# dashes are two thirds of its edge, the ring and the target are unbroken, and a wreath has gaps.
CHECKS = {
    "outline": (outline_share, 0.5),
    "ring": (ring_share, 0.9),
    "target": (lambda *place: gold_share(*place, 20), 0.9),
    "wreath": (lambda *place: gold_share(*place, 50), 0.3),
    "fee": (fee_share, 0.1),
    "ink": (ink_share, 0.1),
    "stamper": (stamper_share, 0.3),
    "mouth": (mouth_share, 0.9),
}


def main():
    command = "stet eval site/src/stage.stet --json --for 9m camera.take_pictures()"
    printed = subprocess.run(command.split(), stdout=subprocess.PIPE, text=True, check=True).stdout

    unseen = {"ring", "mouth", "target", "wreath", "fee", "stamper"}
    unseen |= {f"{kind} of {die}" for kind in ("outline", "ink") for die in DIES.values()}
    failures = []
    for kind, details in re.findall(r"<(\w+) ([-\w. ]+)>", printed):
        if kind == "picture":
            name, *place = details.split()
            picture = Picture(name, *map(float, place))
            continue
        numbers = tuple(map(float, details.split()))
        measure, least = CHECKS[kind]
        share = measure(picture, *numbers)
        if share < least:
            failures.append(f"{name}.png: only {share:.0%} of the {kind} at {numbers[:2]} shows.")
        unseen.discard(f"{kind} of {DIES[numbers[3:]]}" if numbers[3:] else kind)

    if unseen:
        failures.append(f"No picture had {sorted(unseen)}. stet printed:\n{printed}")
    sys.exit("\n".join(failures) or None)


main()
