#!/usr/bin/env python3
"""Sees that the keyboard's focus shows. A page test can't read pixels, so this compares pictures."""
import subprocess
import sys

from pictures import PICTURES, read_png

# The steps that reach each screen.
SCREENS = {
    "lobby": "wait(1s)",
    "run": 'tab.click("Start the match"); wait(1s); tab.click("Ask Bo to swap"); wait(5s)',
    "results": 'tab.click("Computer plays Ada"); tab.click("10 rounds"); '
    'tab.click("Watch them play"); wait(5m)',
}

# These take one picture with nothing focused, and one at each stop of Tab.
TOUR = """tab.click(css("h1")); wait(1s); tab.screenshot("unfocused-SCREEN");
  for stop in 0..40 {
    tab.press("tab"); wait(250ms);
    if tab.count(css(":focus")) == 0 { break };
    tab.screenshot("focus-SCREEN-{stop}")
  }"""

# A ring round the smallest button changes more of a picture's values than this, and by more.
LEAST_VALUES = 200
LEAST_CHANGE = 64


def look_different(one, other):
    rows = [pair for pair in zip(read_png(one), read_png(other)) if pair[0] != pair[1]]
    return sum(abs(a - b) > LEAST_CHANGE for pair in rows for a, b in zip(*pair)) > LEAST_VALUES


def main():
    for picture in PICTURES.glob("focus-*.png"):
        picture.unlink()

    hidden = []
    for screen, steps in SCREENS.items():
        tour = TOUR.replace("SCREEN", screen).replace("\n", " ")
        line = f'tab = open_tab("/"); tab.set_reduced_motion(true); {steps}; {tour}\n'
        subprocess.run(["stet", "eval", "site/src/app.stet"], input=line.encode(), check=True)
        pictures = sorted(PICTURES.glob(f"focus-{screen}-*.png"))
        assert pictures, f"nothing took the focus on the {screen} screen"
        unfocused = PICTURES / f"unfocused-{screen}.png"
        hidden += [str(each) for each in pictures if not look_different(each, unfocused)]

    return f"The focus doesn't show in {', '.join(hidden)}" if hidden else 0


sys.exit(main())
