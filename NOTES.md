# Notes

## Open questions about the spec
- **What are "divisions into groups"?** The groups' sizes could be given or free, so the package has
  both: `groupings` and `partitions`. In both, groups have no names, and swapping two whole groups
  of the same size isn't a new arrangement. Named groups are `orderings_with_repeats` of the names.
- **What is "the documented order"?** SPEC.md gives none. Every arrangement is a list of numbers,
  and the order is the dictionary order of those lists. Indexes start at 0.
- **Is the total itself "beyond the total"?** It's taken to be, since indexes start at 0.
- **How cheap is "step through cheaply"?** It's taken to mean no long arithmetic after a walk's
  start. Most steps take a few nanoseconds, but where nearly all of an arrangement is forced, a step
  goes over much of the list: microseconds for 10,000 numbers, and up to a millisecond for a
  million. README.md names those shapes. Constant time would take more cases, with their proofs, in
  the walks of three families.
- **Are two NaNs "identical items", and are 0.0 and -0.0?** `Kinds` goes by `==`. So it refuses a
  NaN, and the zeros are one kind, which comes back as whichever was given first. To keep every
  float apart, a caller can number their `bits()`.

## Rules that must always hold
1. If I unrank an index and rank the arrangement, I get my index back, and the other way round too.
2. Index 0 is the first arrangement in dictionary order, and each next index is the very next one,
   whether I unrank it or step to it.
3. The total counts every arrangement once. Swapping identical items never makes a new one.
4. An index that isn't below the total is rejected, and so is a list that isn't an arrangement.
   Neither is ever answered with some other arrangement or index.
5. When I split the work, every index goes to exactly one worker, and no worker has more than one
   index more than another.
6. All of this is exact, even when the indexes run to thousands of digits.

## Other rules
- A shape that can't be met, such as 3 of 2 items, isn't an error. Its total is 0, and it rejects
  every index.
- No items have one arrangement, the empty list, unless `partitions` is asked for at least one group.
- A count of 0 in `orderings_with_repeats` is allowed, and that number never appears.
- Part p of n starts at total × p / n, rounded down. With more parts than arrangements, some are empty.
- An empty range can be walked if it doesn't end above the total. It visits nothing.
- `Kinds` numbers its items in sorted order, so orderings of them are in the items' dictionary order.
