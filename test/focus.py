#!/usr/bin/env python3
"""Sees that the keyboard's focus shows. A page test can't read pixels, so this compares pictures."""
import functools
import struct
import subprocess
import sys
import zlib
from pathlib import Path

PICTURES = Path("tmp/screenshots")

# The steps that reach each screen.
SCREENS = {
    "lobby": "wait(1s)",
    "run": 'tab.click("Start the match"); wait(1s); tab.click("Ask Bo to swap"); wait(5s)',
    "results": 'tab.click("Computer plays Ada"); tab.click("10 rounds"); '
    'tab.click("Watch them play"); wait(5m)',
}

# These take one picture with nothing focused, and one at each stop of Tab.
TOUR = """tab.click(css("h1")); wait(1s); tab.screenshot("unfocused-SCREEN");
  for stop in 0..40 {
    tab.press("tab"); wait(250ms);
    if tab.count(css(":focus")) == 0 { break };
    tab.screenshot("focus-SCREEN-{stop}")
  }"""

# A ring round the smallest button changes more of a picture's values than this, and by more.
LEAST_VALUES = 200
LEAST_CHANGE = 64


# The pictures share most of their rows.
@functools.cache
def unfilter(line, above, depth):
    if line[0] == 2:  # Chromium's usual filter gets a quicker loop.
        return bytes((a + b) % 256 for a, b in zip(line[1:], above))

    row = bytearray(line[1:])
    for i, up in enumerate(above):
        left, corner = (row[i - depth], above[i - depth]) if i >= depth else (0, 0)
        if line[0] == 4:
            guess = min((left, up, corner), key=lambda near: abs(left + up - corner - near))
        else:
            guess = (0, left, up, (left + up) // 2)[line[0]]
        row[i] = (row[i] + guess) % 256
    return bytes(row)


def read_png(path):
    png = path.read_bytes()
    width, _, bits, colors = struct.unpack_from(">IIBB", png, 16)
    depth = {(8, 2): 3, (8, 6): 4}[bits, colors]
    at, packed = 8, b""
    while at < len(png):
        size, kind = struct.unpack_from(">I4s", png, at)
        if kind == b"IDAT":
            packed += png[at + 8 : at + 8 + size]
        at += size + 12

    lines, stride = zlib.decompress(packed), width * depth + 1
    rows = [bytes(stride - 1)]
    for start in range(0, len(lines), stride):
        rows.append(unfilter(lines[start : start + stride], rows[-1], depth))
    return rows[1:]


def look_different(one, other):
    rows = [pair for pair in zip(read_png(one), read_png(other)) if pair[0] != pair[1]]
    return sum(abs(a - b) > LEAST_CHANGE for pair in rows for a, b in zip(*pair)) > LEAST_VALUES


def main():
    for picture in PICTURES.glob("focus-*.png"):
        picture.unlink()

    hidden = []
    for screen, steps in SCREENS.items():
        tour = TOUR.replace("SCREEN", screen).replace("\n", " ")
        line = f'tab = open_tab("/"); tab.set_reduced_motion(true); {steps}; {tour}\n'
        subprocess.run(["stet", "eval", "site/src/app.stet"], input=line.encode(), check=True)
        pictures = sorted(PICTURES.glob(f"focus-{screen}-*.png"))
        assert pictures, f"nothing took the focus on the {screen} screen"
        unfocused = PICTURES / f"unfocused-{screen}.png"
        hidden += [str(each) for each in pictures if not look_different(each, unfocused)]

    return f"The focus doesn't show in {', '.join(hidden)}" if hidden else 0


sys.exit(main())
