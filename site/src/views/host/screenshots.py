#!/usr/bin/env python3
"""Answers the Screenshots port of paint.tests, since a test can't read a real file."""
import json
import struct
import sys
import zlib


def paeth(left, above, corner):
    return min((left, above, corner), key=lambda near: abs(left + above - corner - near))


PREDICTORS = [
    lambda left, above, corner: 0,
    lambda left, above, corner: left,
    lambda left, above, corner: above,
    lambda left, above, corner: (left + above) // 2,
    paeth,
]


def read_rows(png, row_count):
    """Returns a PNG's first rows, with three bytes for each pixel."""
    width, _, *layout = struct.unpack_from(">IIBBBBB", png, 16)
    assert layout == [8, 2, 0, 0, 0], "Chromium's screenshots are plain 8-bit RGB"
    at, packed = 8, b""
    while at < len(png):
        size, kind = struct.unpack_from(">I4s", png, at)
        if kind == b"IDAT":
            packed += png[at + 8 : at + 8 + size]
        at += size + 12

    stream, stride = zlib.decompress(packed), 1 + 3 * width
    rows, above = [], bytearray(3 + 3 * width)
    for start in range(0, row_count * stride, stride):
        # A black pixel goes before each row, to be the first one's left neighbor.
        predict, row = PREDICTORS[stream[start]], bytearray(3) + stream[start + 1 : start + stride]
        for i in range(3, len(row)):
            row[i] = (row[i] + predict(row[i - 3], above[i], above[i - 3])) % 256
        rows.append(row[3:])
        above = row
    return rows


def colors(name, points):
    with open(f"tmp/screenshots/{name}.png", "rb") as file:
        rows = read_rows(file.read(), 1 + max(point["y"] for point in points))
    return [dict(zip("rgb", rows[point["y"]][3 * point["x"] :])) for point in points]


for line in sys.stdin:
    call = json.loads(line)
    print(json.dumps({"ok": None if "reset" in call else colors(*call["args"])}), flush=True)
