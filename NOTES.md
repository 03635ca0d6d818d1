# Notes

## Rules that must always hold
Each holds exactly, even when the numbers run to thousands of digits.

1. If I unrank an index and rank the arrangement, I get my index back, and the other way round too.
2. Index 0 is the first arrangement in dictionary order, and each next index is the very next one,
   whether I unrank it or step to it.
3. The total counts every arrangement once. Swapping identical items never makes a new one.
4. An index or a position that isn't below the total is rejected, and so is a list that isn't an
   arrangement. None of them is ever answered with some other arrangement, index or position.
5. However I split a range, or stop a walk and hand on the rest, each index or position in it is
   visited exactly once. The parts of one split differ in size by at most one.
6. Whatever the seed, a shuffle holds every arrangement exactly once, and any that I list come
   first, in my order. Going from a position to its arrangement and back gives that position, and
   the other way round too.
7. Which index a position holds depends only on the seed, the total and any list, on every machine
   and in every later version.
8. Item i is among the members at place g exactly when the list has g for item i.
9. What I save in README.md's way reads back as it was. Damaged text gives an error that I can
   handle, and no panic.

## Other rules
These add to SPEC.md, README.md and the pages in docs/ that it links to.

- A shape that can't be met, such as 3 of 2 items, isn't an error. It's made at once, whatever its
  size, and its total is 0.
- No items have one arrangement, the empty list, unless `partitions` is asked for at least one group.
- A count of 0 in `orderings_with_repeats` is allowed, and that number never appears.
- The order of the counts doesn't change how long `orderings_with_repeats` takes to make.
- `Kinds` numbers its items in sorted order, so orderings of them are in the items' dictionary order.
  Of equal items, such as 0.0 and -0.0, the one that was given first comes back.
- If a range is split into more parts than it has numbers, some are empty. An empty range can be
  walked if it doesn't end above the total, and visits nothing.
- A step in dictionary order is cheap enough if its time grows no faster than the list's length.
- Apart from its list, a shuffle is well mixed at every size: neighboring positions, and neighboring
  seeds, give arrangements as unrelated as random draws.
- With thousands of digits, a shuffled step costs about one or two unranks, and any position is
  reached directly. That holds with a list too, which may have thousands of such indexes.
