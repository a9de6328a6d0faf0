#!/usr/bin/env python3
"""Plants each mistake of mistakes.txt in a copy of the project, and sees that it's caught.

With arguments, it plants only those whose titles contain one of them.
"""
import shutil
import subprocess
import sys
import tempfile
from pathlib import Path

HERE = Path(__file__).resolve().parent


def read_mistakes():
    _heading, *entries = (HERE / "mistakes.txt").read_text().strip().split("\n\n")
    for entry in entries:
        title, place, right, wrong = entry.split("\n")
        file, command = place.split(": stet ")
        yield title, file, command.split(), *(line[2:].replace("\\n", "\n") for line in (right, wrong))


def stet(project, *arguments):
    return subprocess.run(["stet", *arguments], cwd=project, capture_output=True).returncode


def plant(project, file, command, right, wrong):
    path = project / "site/src" / file
    source = path.read_text()
    if source.count(right) != 1:
        return "STALE"

    path.write_text(source.replace(right, wrong))
    try:
        # A mistake that doesn't compile would fail any command, and show nothing.
        if stet(project, "check") != 0:
            return "STALE"
        return "MISSED" if stet(project, *command) == 0 else "caught"
    finally:
        path.write_text(source)


def main(words):
    chosen = [each for each in read_mistakes() if not words or any(w in each[0] for w in words)]
    verdicts = []
    with tempfile.TemporaryDirectory() as folder:
        project = Path(folder) / "project"
        shutil.copytree(HERE.parent, project, ignore=shutil.ignore_patterns(".git", "tmp"))
        if stet(project, "prove") != 0 or stet(project, "test") != 0:
            return "The project has to pass before any mistake is planted."

        for title, *mistake in chosen:
            verdicts.append(plant(project, *mistake))
            print(f"{verdicts[-1]:7} {title}", flush=True)

    print(f"{verdicts.count('caught')} of {len(verdicts)} were caught.")
    return 0 if set(verdicts) == {"caught"} else 1


sys.exit(main(sys.argv[1:]))
