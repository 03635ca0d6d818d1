#!/usr/bin/env python3
"""Works out the numbers that large.stet expects, and checks that it has them.

It makes one choice at a time with Python's own integers, so it shares no arithmetic with the
package. To add a space, add it here, and copy the numbers that this prints.
"""
import re
import sys
from collections import Counter
from math import comb, factorial, prod
from pathlib import Path

PRIME = 1_000_000_007


def index_in(total):
    return total * 3_141 // 10_007


def orderings(size):
    total = count = factorial(size)
    index, unused, found = index_in(total), list(range(size)), []
    while unused:
        count //= len(unused)
        place, index = divmod(index, count)
        found.append(unused.pop(place))
    return total, found


def draws(sizes, total, weight_of):
    """Of the `count` lists with one start, count * weight_of(kind) / left go on with that kind."""
    room, index, count, found = list(sizes), index_in(total), total, []
    for left in range(sum(sizes), 0, -1):
        part, below, kind = index * left // count, 0, 0
        while below + weight_of(room, kind) <= part:
            below += weight_of(room, kind)
            kind += 1
        index -= count * below // left
        count = count * weight_of(room, kind) // left
        room[kind] -= 1
        found.append(kind)
    return total, found


def multinomial(counts):
    return factorial(sum(counts)) // prod(map(factorial, counts))


def repeats(counts):
    return draws(counts, multinomial(counts), lambda room, kind: room[kind])


def groupings(sizes):
    sizes = sorted(sizes)

    def weight_of(room, group):
        size = sizes[group]
        if room[group] < size:
            return room[group]
        is_waiting = group > 0 and sizes[group - 1] == room[group - 1] == size
        return 0 if is_waiting else size * sizes[group:].count(size)

    swaps = prod(map(factorial, Counter(sizes).values()))
    return draws(sizes, multinomial(sizes) // swaps, weight_of)


def selections(size, chosen):
    total = comb(size, chosen)
    if size < 10 * chosen:
        _, marks = repeats([chosen, size - chosen])
        return total, [item for item, mark in enumerate(marks) if mark == 0]

    # comb(size - item, wanted) selections of the rest start at the item or above it.
    from_here, lowest, found = total - index_in(total), 0, []
    for wanted in range(chosen, 0, -1):
        low, high = lowest, size
        while high - low > 1:
            middle = (low + high) // 2
            if comb(size - middle, wanted) >= from_here:
                low = middle
            else:
                high = middle
        from_here -= comb(size - low - 1, wanted)
        found.append(low)
        lowest = low + 1
    return total, found


def partitions(size, fewest, most):
    ways = [[int(fewest <= begun) for begun in range(most + 1)] + [0]]
    for left in range(1, size + 1):
        after = ways[-1]
        ways.append([j * after[j] + after[j + 1] for j in range(min(most, size - left) + 1)] + [0])
    total = ways.pop()[0]
    index, begun, found = index_in(total), 0, []
    for after in reversed(ways):
        group = min(index // after[begun], begun) if after[begun] else begun
        index -= group * after[begun]
        begun = max(begun, group + 1)
        found.append(group)
    return total, found


SPACES = {
    "3000 items": lambda: orderings(3_000),
    "30000 items": lambda: orderings(30_000),
    "4 kinds": lambda: repeats([1_250] * 4),
    "100 kinds": lambda: repeats(range(100)),
    "2 kinds": lambda: repeats([9_000, 1_000]),
    "half": lambda: selections(10_000, 5_000),
    "400 in tiles": lambda: selections(100_000, 400),
    "400": lambda: selections(1_000_000_000, 400),
    "200": lambda: selections(1 << 56, 200),
    "253 groups": lambda: groupings([5] * 150 + [2] * 100 + [40] * 3),
    "10 groups": lambda: partitions(3_000, 10, 10),
    "any groups": lambda: partitions(1_200, 1, 1_200),
}


def main():
    sys.set_int_max_str_digits(0)
    source = Path(__file__).with_name("large.stet").read_text()
    written = dict(re.findall(r'try_space\("(.*?)",.*, (\w+, \w+, \w+)\)', source))
    worked_out = {}
    for name, make in SPACES.items():
        total, arrangement = make()
        fingerprint = 0
        for number in arrangement:
            fingerprint = (fingerprint * 31 + number) % PRIME
        worked_out[name] = f"{len(str(total)):_}, {total % PRIME:_}, {fingerprint:_}"
        print(f"{name}: {worked_out[name]}")
    if written != worked_out:
        sys.exit("large.stet has other numbers")


main()
