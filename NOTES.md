# Notes

## Open questions about the spec
1. Should a listed arrangement come again in the seed's order? The ticket "Try chosen arrangements
   first" has the usual order follow the list "from its beginning". Taken to the letter, that holds
   each listed arrangement twice, against rule 6. So the usual order passes over the listed ones,
   and a shuffle still has as many positions as the total. All of the ticket's cases hold.
2. What if the list has an index twice? The ticket gives k indexes the positions 0 to k − 1, which
   is against rule 6 too. So it counts once, where it's first listed, and the list 5, 9, 5, 2 is the
   same as 5, 9, 2. It isn't rejected, since the order as written may also be one that failed before.

## Rules that must always hold
1. If I unrank an index and rank the arrangement, I get my index back, and the other way round too.
2. Index 0 is the first arrangement in dictionary order, and each next index is the very next one,
   whether I unrank it or step to it.
3. The total counts every arrangement once. Swapping identical items never makes a new one.
4. An index or a position that isn't below the total is rejected, and so is a list that isn't an
   arrangement. None of them is ever answered with some other arrangement, index or position.
5. However I split a range, or stop a walk and hand on the rest, each index or position in it is
   visited exactly once. The parts of one split differ in size by at most one.
6. Whatever the seed and the list, a shuffle holds every arrangement exactly once. Going from a
   position to its arrangement and back gives that position, and the other way round too.
7. Which index a position holds depends only on the seed, the total and any list, on every machine
   and in every later version.
8. All of this is exact, even when the indexes run to thousands of digits.
9. The arrangements that I list come first, in my order, whatever the seed.
10. A shuffle with no list, or an empty one, gives the answers that it gave before there were lists,
    and as fast.
11. Item i is among the members at place g exactly when the list has g for item i.
12. What I save in README.md's way reads back exactly, however many digits it has. Damaged text
    gives an error that I can handle, and no panic.

## Other rules
- "Divisions into groups" are both `groupings`, whose sizes are given, and `partitions`, whose sizes
  are free. Groups have no names, so swapping two whole groups isn't a new arrangement.
- "The documented order" is dictionary order, from index 0. The total itself is rejected.
- A step in dictionary order is cheap enough if its time grows no faster than the list's length.
- `Kinds` refuses a NaN. 0.0 and -0.0 are one kind, which comes back as whichever was given first.
- `Kinds` numbers its items in sorted order, so orderings of them are in the items' dictionary order.
- A shape that can't be met, such as 3 of 2 items, isn't an error. It's made at once, whatever its
  size. Its total is 0, and it rejects every index and position.
- No items have one arrangement, the empty list, unless `partitions` is asked for at least one group.
- A count of 0 in `orderings_with_repeats` is allowed, and that number never appears.
- Part p of n starts at the range's start plus size × p / n, rounded down. With more parts than the
  range has numbers, some are empty.
- An empty range can be walked if it doesn't end above the total. It visits nothing.
- Apart from its list, a shuffle is well mixed at every size: neighboring positions, and neighboring
  seeds, give arrangements as unrelated as random draws. It needn't be secret.
- The sample of n is the first n positions, or all of them if the total is less than n. Listed
  arrangements count toward it.
- After a shuffle's list, the other arrangements come in the seed's usual order.
- A list with an index that isn't below the total is rejected, and no shuffle is made.
- A list may have thousands of indexes with thousands of digits. A step costs about the same with it
  as without, and any position is reached directly.
- A shuffled walk's memory doesn't grow with the positions that it visits. With thousands of digits,
  a step costs about one or two unranks.
