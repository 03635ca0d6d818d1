#!/usr/bin/env python3
"""Runs the recipe that's printed in README.md, and checks that grids.tests expects its numbers."""
import re
import sys
from pathlib import Path

ROOT = Path(__file__).resolve().parent.parent
PRIME = 1_000_000_007


def fingerprint(index_at, base):
    found = 0
    for total in range(base + 1, base + 41):
        for seed in [0, 1, 2**64 - 1]:
            for position in [0, total // 4, total // 2, total - 1]:
                found = (found * 31 + index_at(seed, total, position)) % PRIME
    return found


def main():
    recipe = {}
    exec(re.search(r"```python\n(.*?)```", (ROOT / "README.md").read_text("utf-8"), re.S)[1], recipe)
    tests = (ROOT / "shuffling" / "grids.tests").read_text("utf-8")
    written = re.findall(r"fingerprint\(nat\((\w+)\)\.pow\((\w+)\)\) == (\w+)", tests)
    if not written:
        sys.exit("grids.tests has no fingerprints")
    for base, exponent, expected in written:
        found = fingerprint(recipe["index_at"], int(base) ** int(exponent))
        if found != int(expected):
            sys.exit(f"for {base}^{exponent}, the recipe gives {found:_} and not {expected}")


main()
