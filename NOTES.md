# Notes

## Open questions about the spec
1. May choosing all but a few be slower to make, so that its calls are as quick as choosing the few?
   The few keep a table, which takes 15 ms to make for 500 of 100,000, and makes a call ten times as
   quick. All but 500 is made in 0.1 ms without one. No shape was to get slower, so it keeps none.
   With millions of items, the table makes little difference to a call.

## Rules that must always hold
1. If I unrank an index and rank the arrangement, I get my index back, and the other way round too.
2. Index 0 is the first arrangement in dictionary order, and each next index is the very next one,
   whether I unrank it or step to it.
3. The total counts every arrangement once. Swapping identical items never makes a new one.
4. An index or a position that isn't below the total is rejected, and so is a list that isn't an
   arrangement. None of them is ever answered with some other arrangement, index or position.
5. However I split a range, or stop a walk and hand on the rest, each index or position in it is
   visited exactly once. The parts of one split differ in size by at most one.
6. Whatever the seed and the list, a shuffle holds every arrangement exactly once. Going from a
   position to its arrangement and back gives that position, and the other way round too.
7. Which index a position holds depends only on the seed, the total and any list, on every machine
   and in every later version.
8. All of this is exact, even when the indexes run to thousands of digits.
9. The arrangements that I list come first, in my order, whatever the seed.
10. A shuffle with no list, or an empty one, gives the answers that it gave before there were lists,
    and as fast.
11. Item i is among the members at place g exactly when the list has g for item i.
12. What I save in README.md's way reads back exactly, however many digits it has. Damaged text
    gives an error that I can handle, and no panic.

## Other rules
- "Divisions into groups" are both `groupings`, whose sizes are given, and `partitions`, whose sizes
  are free. Groups have no names, so swapping two whole groups isn't a new arrangement.
- "The documented order" is dictionary order, from index 0. The total itself is rejected.
- A step in dictionary order is cheap enough if its time grows no faster than the list's length.
- `Kinds` refuses a NaN. 0.0 and -0.0 are one kind, which comes back as whichever was given first.
- `Kinds` numbers its items in sorted order, so orderings of them are in the items' dictionary order.
- A shape that can't be met, such as 3 of 2 items, isn't an error. It's made at once, whatever its
  size. Its total is 0, and it rejects every index and position.
- No items have one arrangement, the empty list, unless `partitions` is asked for at least one group.
- A count of 0 in `orderings_with_repeats` is allowed, and that number never appears.
- The order of the counts doesn't change how long `orderings_with_repeats` takes to make.
- Choosing thousands of items from far more, partitions into thousands of groups, and steps in
  nearly forced shapes may be slow.
- Part p of n starts at the range's start plus size × p / n, rounded down. With more parts than the
  range has numbers, some are empty.
- An empty range can be walked if it doesn't end above the total. It visits nothing.
- Apart from its list, a shuffle is well mixed at every size: neighboring positions, and neighboring
  seeds, give arrangements as unrelated as random draws. It needn't be secret.
- The sample of n is the first n positions, or all of them if the total is less than n. Listed
  arrangements count toward it.
- After a shuffle's list, the other arrangements come in the seed's usual order, which passes over
  the listed ones. An index that's listed twice keeps only its first place.
- A list with an index that isn't below the total is rejected, and no shuffle is made.
- A list may have thousands of indexes with thousands of digits. A step costs about the same with it
  as without, and any position is reached directly.
- A shuffled walk's memory doesn't grow with the positions that it visits. With thousands of digits,
  a step costs about one or two unranks.
