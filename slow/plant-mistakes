#!/usr/bin/env python3
"""Plants each mistake of mistakes.txt in a copy of the project, and sees that it's caught.

Give some words to plant only the mistakes whose titles have them. All of them take half an hour.
"""
import shutil
import subprocess
import sys
import tempfile
from pathlib import Path

project = Path(__file__).resolve().parent.parent


def read_mistakes():
    for block in (project / "slow/mistakes.txt").read_text().strip().split("\n\n"):
        lines = [line for line in block.splitlines() if not line.startswith("#")]
        if lines:
            title, place, right, wrong, *imports = lines
            file, catcher = place.split(" caught by ")
            yield title, file, catcher, right[2:], wrong[2:], imports


def stet(copy, *arguments):
    return subprocess.run(["stet", *arguments], cwd=copy, capture_output=True, text=True)


def outcome(copy, file, catcher, right, wrong, imports):
    source = copy / "site/src" / file
    original = source.read_text()
    if original.count(right) != 1:
        return "STALE"
    source.write_text("\n".join([*imports, original.replace(right, wrong)]))
    try:
        checked = stet(copy, "check")
        if checked.returncode != 0:
            # A slip in the planting isn't a catch, but a broken `never uses` is.
            is_refused = "claim never uses" in checked.stdout + checked.stderr
            return "caught" if catcher == "check" and is_refused else "DOESN'T COMPILE"
        if catcher == "check":
            return "MISSED"
        command = ["prove"] if catcher == "prove" else ["test", f"site/src/{catcher}"]
        return "MISSED" if stet(copy, *command).returncode == 0 else "caught"
    finally:
        source.write_text(original)


def main():
    words = " ".join(sys.argv[1:])
    mistakes = [mistake for mistake in read_mistakes() if words in mistake[0]]
    with tempfile.TemporaryDirectory() as folder:
        copy = Path(folder) / "paddies"
        shutil.copytree(project, copy, ignore=shutil.ignore_patterns(".git", "tmp", "dist", "out"))
        if any(stet(copy, command).returncode != 0 for command in ["prove", "test"]):
            sys.exit("The project has to pass before mistakes are planted in it.")
        missed = 0
        for title, *planting in mistakes:
            result = outcome(copy, *planting)
            print(f"{result}: {title}", flush=True)
            missed += result != "caught"

    print(f"{len(mistakes) - missed} of {len(mistakes)} were caught.")
    sys.exit(1 if missed else 0)


main()
