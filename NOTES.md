# Notes

## Open questions about the spec
There are none.

## Rules that must always hold
1. If I unrank an index and rank the arrangement, I get my index back, and the other way round too.
2. Index 0 is the first arrangement in dictionary order, and each next index is the very next one,
   whether I unrank it or step to it.
3. The total counts every arrangement once. Swapping identical items never makes a new one.
4. An index or a position that isn't below the total is rejected, and so is a list that isn't an
   arrangement. None of them is ever answered with some other arrangement, index or position.
5. However I split a range, or stop a walk and hand on the rest, each index or position in it is
   visited exactly once. The parts of one split differ in size by at most one.
6. Whatever the seed, a shuffle holds every arrangement exactly once. Going from a position to its
   arrangement and back gives that position, and the other way round too.
7. Which index a position holds depends only on the seed and the total, on every machine and in
   every later version.
8. All of this is exact, even when the indexes run to thousands of digits.

## Other rules
- "Divisions into groups" are both `groupings`, whose sizes are given, and `partitions`, whose sizes
  are free. Groups have no names, so swapping two whole groups isn't a new arrangement.
- "The documented order" is dictionary order, from index 0. The total itself is rejected.
- A step in dictionary order is cheap enough if its time grows no faster than the list's length.
- `Kinds` refuses a NaN. 0.0 and -0.0 are one kind, which comes back as whichever was given first.
- `Kinds` numbers its items in sorted order, so orderings of them are in the items' dictionary order.
- A shape that can't be met, such as 3 of 2 items, isn't an error. Its total is 0, and it rejects
  every index and position.
- No items have one arrangement, the empty list, unless `partitions` is asked for at least one group.
- A count of 0 in `orderings_with_repeats` is allowed, and that number never appears.
- Part p of n starts at the range's start plus size × p / n, rounded down. With more parts than the
  range has numbers, some are empty.
- An empty range can be walked if it doesn't end above the total. It visits nothing.
- A shuffle is well mixed at every size: neighboring positions, and neighboring seeds, give
  arrangements as unrelated as random draws. It needn't be secret.
- The sample of n is the first n positions, or all of them if the total is less than n.
- A shuffled walk's memory doesn't grow with the positions that it visits. With thousands of digits,
  a step costs about one or two unranks.
