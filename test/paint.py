#!/usr/bin/env python3
"""Checks that the built site really paints the chalk, the cushions, their badges and the marks.

A page test reads markup and layout, so it would miss a style that left a mark without color, or
covered it up. This looks at Chromium's pixels instead.
"""
import os
import struct
import subprocess
import sys
import tempfile
import zlib

from chromium import find_chromium, serve_site
from links import LIFT, encode

# The rubber around the cloth is the only thing of its color, so it shows where the table is.
RUBBER = bytes.fromhex("0d5540")
RUBBER_WIDTH = 12
CLOTH_WIDTH = 1000

# This has one corner too many, and the slightest is the second, which is on the way to the third.
CROWDED = [(60, 535), (60, 300), (60, 100)] + [(150 + 8 * i, 400 - 300 * (i % 2)) for i in range(100)]
ONE_SHORTENED = [(500, 175), (40, 175), (300, 200), (40, 225), (500, 225), (500, 500)]
ONE_SHIFTED = [(40, 300), (300, 400), (40, 425), (500, 425)]
DOTTED = [(400, 250), (400, 400), (LIFT + 400, 180), (LIFT + 650, 250), (650, 400)]

# For each figure: what should be seen, where on the cloth, and in what color.
CASES = [
    (CROWDED, [
        ("a blue ring", (65.5, 535), "8fd3ff"),
        ("a pink cross, on top of the chalk", (60, 300), "ff8f9c"),
        ("white chalk", (60, 200), "f6f8f2"),
    ]),
    (ONE_SHORTENED, [
        ("a violet cushion", (310.5, 200), "c79af0"),
        ("an amber cushion", (507.4, 217.6), "e9b44c"),
    ]),
    (ONE_SHIFTED, [("an orange cushion", (310.4, 401.4), "ee8b3e")]),
    (DOTTED, [
        ("a spot of chalk", (400, 180), "f6f8f2"),
        ("a black badge", (400, 425), "101412"),
        ("a lime badge", (385.7, 161.3), "c8f05a"),
        ("a blue badge", (664.3, 231.3), "4f9be0"),
    ]),
]


def photograph(chromium, address):
    """The page as rows of RGB bytes. With reduced motion, its shot has already been played."""
    with tempfile.TemporaryDirectory(ignore_cleanup_errors=True) as folder:
        picture = os.path.join(folder, "page.png")
        subprocess.run(
            [chromium, "--headless", "--no-sandbox", "--disable-gpu", "--hide-scrollbars",
             "--force-color-profile=srgb", "--force-prefers-reduced-motion",
             "--window-size=1700,1000", "--virtual-time-budget=5000",
             f"--user-data-dir={folder}", f"--screenshot={picture}", address],
            check=True, capture_output=True, timeout=120)
        with open(picture, "rb") as file:
            return decode_png(file.read())


def decode_png(png):
    width, height, depth, kind = struct.unpack(">IIBB", png[16:26])
    assert (depth, kind) == (8, 2), "the picture should be 8-bit RGB"
    packed, at = b"", 8
    while at < len(png):
        size, name = struct.unpack(">I4s", png[at:at + 8])
        if name == b"IDAT":
            packed += png[at + 8:at + 8 + size]
        at += size + 12

    data, stride = zlib.decompress(packed), 3 * width + 1
    rows, above = [], bytearray(stride + 2)
    for y in range(height):
        # Each row is given a black pixel at its left, as PNG's filters suppose.
        method, row = data[y * stride], bytearray(3) + data[y * stride + 1:(y + 1) * stride]
        for i in range(3, len(row)):
            row[i] = (row[i] + predict(method, row[i - 3], above[i], above[i - 3])) % 256
        rows.append(bytes(row[3:]))
        above = row
    return rows


def predict(method, left, up, corner):
    if method < 4:
        return (0, left, up, (left + up) // 2)[method]
    return min(left, up, corner, key=lambda guess: abs(left + up - corner - guess))


def is_painted(rows, place, color):
    """Whether a pixel within two units of a place on the cloth has nearly this color."""
    top = next(y for y, row in enumerate(rows) if RUBBER * 100 in row)
    middle = rows[top + 200]
    left, right = middle.index(RUBBER * 3) // 3, middle.rindex(RUBBER * 3) // 3 + 3
    scale = (right - left) / (CLOTH_WIDTH + 2 * RUBBER_WIDTH)
    x = round(left + (place[0] + RUBBER_WIDTH) * scale)
    y = round(top + (place[1] + RUBBER_WIDTH) * scale)
    reach = round(2 * scale)
    return any(
        all(abs(a - b) <= 20 for a, b in zip(row[3 * i:3 * i + 3], bytes.fromhex(color)))
        for row in rows[y - reach:y + reach + 1]
        for i in range(x - reach, x + reach + 1))


def main():
    chromium, site = find_chromium(), serve_site()
    missing = []
    for figure, sights in CASES:
        rows = photograph(chromium, f"{site}#{encode(figure)}")
        missing += [what for what, place, color in sights if not is_painted(rows, place, color)]

    if missing:
        sys.exit("The page didn't paint " + ", or ".join(missing) + ".")


main()
