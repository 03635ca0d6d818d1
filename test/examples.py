#!/usr/bin/env python3
"""Runs each Stet example in README.md and docs/, and checks that it prints the text shown below it."""
import re
import subprocess
import sys
from pathlib import Path

ROOT = Path(__file__).resolve().parent.parent
EXAMPLE = re.compile(r"```stet\n(.*?)```\n(?:\n```text\n(.*?)```)?", re.S)


def run(example):
    program = ROOT / "tmp" / "example.stet"
    program.parent.mkdir(exist_ok=True)

    # Inside its own folder, the package has no scope in its name.
    program.write_text(example.replace("local/arrangements", "arrangements"), "utf-8")
    return subprocess.check_output(["stet", "run", program], cwd=ROOT, text=True)


def main():
    outputs = []
    for page in [ROOT / "README.md", *sorted((ROOT / "docs").glob("*.md"))]:
        for example, shown in EXAMPLE.findall(page.read_text("utf-8")):
            printed = run(example)
            if printed != shown:
                sys.exit(f"an example in {page.name} printed {printed!r}, and not {shown!r}")
            outputs.append(printed)
    if "The same next order: true\n" not in outputs:
        sys.exit("no example saved and resumed a walk")


main()
