#!/usr/bin/env python3
"""Runs README.md's example of saving a walk."""
import re
import subprocess
import sys
from pathlib import Path

ROOT = Path(__file__).resolve().parent.parent


def main():
    readme = (ROOT / "README.md").read_text("utf-8")
    example = re.search(r"### Saving a walk as JSON\n.*?```stet\n(.*?)```", readme, re.S)[1]
    program = ROOT / "tmp" / "saving_example.stet"
    program.parent.mkdir(exist_ok=True)

    # Inside its own folder, the package has no scope in its name.
    program.write_text(example.replace("local/arrangements", "arrangements"), "utf-8")
    printed = subprocess.check_output(["stet", "run", program], cwd=ROOT, text=True)
    if printed != "The same next order: true\n":
        sys.exit(f"the example printed {printed!r}")


main()
