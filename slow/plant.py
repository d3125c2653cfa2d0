#!/usr/bin/env python3
"""Plants each mistake in mistakes.txt in a copy of the project, and checks that it's caught.

Usage: slow/plant.py [WORD], to plant only those with WORD in their title or file.
"""
import shutil
import subprocess
import sys
import tempfile
from pathlib import Path

project = Path(__file__).resolve().parent.parent


def mistakes():
    for block in (project / "slow/mistakes.txt").read_text().split("\n\n"):
        lines = [line for line in block.splitlines() if not line.startswith("#")]
        if lines:
            title, files, right, wrong = lines
            source, catcher = files.split(", caught by ")
            yield title, source, catcher, right[2:], wrong[2:]


def passes(copy, command, file):
    run = subprocess.run(["stet", command, f"site/src/{file}"], cwd=copy, capture_output=True)
    return run.returncode == 0


def plant(copy, source, catcher, right, wrong):
    file = copy / "site/src" / source
    original = file.read_text()
    if original.count(right) != 1:
        return "OUT OF DATE"

    command = "prove" if catcher.endswith(".stet") else "test"
    if not passes(copy, command, catcher):
        return "FAILS WITHOUT IT"

    file.write_text(original.replace(right, wrong))
    try:
        # A mistake that doesn't compile shows nothing about the tests.
        if not passes(copy, "check", source):
            return "DOESN'T COMPILE"
        return "MISSED" if passes(copy, command, catcher) else "caught"
    finally:
        file.write_text(original)


def main():
    word = sys.argv[1] if len(sys.argv) > 1 else ""
    verdicts = []
    with tempfile.TemporaryDirectory() as folder:
        copy = Path(folder) / "project"
        shutil.copytree(project, copy, ignore=shutil.ignore_patterns(".git", "tmp", "dist"))
        for title, source, *rest in mistakes():
            if word in title or word in source:
                verdicts.append(plant(copy, source, *rest))
                print(f"{verdicts[-1]}: {title}", flush=True)

    print(f"{verdicts.count('caught')} of {len(verdicts)} were caught.")
    return 0 if set(verdicts) == {"caught"} else 1


sys.exit(main())
