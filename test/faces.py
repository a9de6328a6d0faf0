#!/usr/bin/env python3
"""Sees that no marker is painted over a face or a name tag, by comparing pictures with and without."""
import re
import subprocess
import sys

from pictures import PICTURES, read_png

# The actions that lead to each scene, in which the mover has spots to press.
SCENES = {
    "crowd": "helpers.crowded_run()",
    "corner": "helpers.one_swap() + helpers.deal(:bo) + helpers.moves([:north])",
    "middle": "helpers.moves(yard.corners)",
}
WIDTHS = [1280, 390]

# A paused computer child has no markers. The line ends with the boxes of the faces and tags.
STEPS = """bare = helpers.resume({actions}, people: []); bare.click("Pause");
  bare.resize({width}, 800); wait(1s); bare.screenshot("bare-{name}");
  tab = helpers.resume({actions}); tab.resize({width}, 800); wait(1s); tab.screenshot("marked-{name}");
  expect bare.count(css(".target")) == 0 and tab.count(css(".target")) > 0;
  tab.bounding_boxes(css(".player :is(.skin, .tag)"))"""
BOXES_EACH = 10

# Faces and tags are rounded, so this much of each side of a box is left out.
MARGIN = 0.2
LEAST_CHANGE = 24


def is_painted_over(box, bare, marked, width):
    x, y, across, down = box
    depth = len(bare[0]) // width
    left, right = (round(x + across * part) * depth for part in (MARGIN, 1 - MARGIN))
    rows = range(round(y + down * MARGIN), round(y + down * (1 - MARGIN)))
    return any(abs(bare[row][at] - marked[row][at]) > LEAST_CHANGE for row in rows for at in range(left, right))


def main():
    cases = {f"{scene}-{width}": (actions, width) for scene, actions in SCENES.items() for width in WIDTHS}
    lines = "".join(
        STEPS.format(name=name, actions=actions, width=width).replace("\n", " ") + "\n"
        for name, (actions, width) in cases.items()
    )
    command = ["stet", "eval", "-v", "site/src/app.stet"]
    said = subprocess.run(command, input=lines, stdout=subprocess.PIPE, text=True, check=True).stdout
    boxes = re.findall(r"x: ([\d.]+), y: ([\d.]+), width: ([\d.]+), height: ([\d.]+)", said)
    assert len(boxes) == BOXES_EACH * len(cases), said

    hidden = []
    for i, (name, (_, width)) in enumerate(cases.items()):
        bare, marked = (read_png(PICTURES / f"{kind}-{name}.png") for kind in ("bare", "marked"))
        own = boxes[i * BOXES_EACH : (i + 1) * BOXES_EACH]
        if any(is_painted_over(map(float, box), bare, marked, width) for box in own):
            hidden.append(f"{PICTURES}/marked-{name}.png")

    return f"A marker is over a face or a name tag in {', '.join(hidden)}" if hidden else 0


sys.exit(main())
