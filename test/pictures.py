"""Reads the pictures that `tab.screenshot` takes."""
import functools
import struct
import zlib
from pathlib import Path

PICTURES = Path("tmp/screenshots")


# The pictures share most of their rows.
@functools.cache
def unfilter(line, above, depth):
    if line[0] == 2:  # Chromium's usual filter gets a quicker loop.
        return bytes((a + b) % 256 for a, b in zip(line[1:], above))

    row = bytearray(line[1:])
    for i, up in enumerate(above):
        left, corner = (row[i - depth], above[i - depth]) if i >= depth else (0, 0)
        if line[0] == 4:
            guess = min((left, up, corner), key=lambda near: abs(left + up - corner - near))
        else:
            guess = (0, left, up, (left + up) // 2)[line[0]]
        row[i] = (row[i] + guess) % 256
    return bytes(row)


def read_png(path):
    png = path.read_bytes()
    width, _, bits, colors = struct.unpack_from(">IIBB", png, 16)
    depth = {(8, 2): 3, (8, 6): 4}[bits, colors]
    at, packed = 8, b""
    while at < len(png):
        size, kind = struct.unpack_from(">I4s", png, at)
        if kind == b"IDAT":
            packed += png[at + 8 : at + 8 + size]
        at += size + 12

    lines, stride = zlib.decompress(packed), width * depth + 1
    rows = [bytes(stride - 1)]
    for start in range(0, len(lines), stride):
        rows.append(unfilter(lines[start : start + stride], rows[-1], depth))
    return rows[1:]
