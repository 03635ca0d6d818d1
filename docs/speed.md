# Speed

Long counts are updated by single-word multiplications and exact divisions, with as many factors in
each pass as fit in a word. Most multiplications go eight digits at a time, by fused multiply-adds
that lose nothing to rounding, so a target that has to emulate those will be much slower. A walk in
dictionary order does one unrank, and after that needs no long arithmetic. These times are from
bench/main.stet, on one core of a 2.7 GHz Xeon with AVX-512.

| Space | Digits | Making it | Rank | Unrank | A walk's step |
|-|-:|-:|-:|-:|-:|
| `orderings(1_000)` | 2,568 | 0.1 ms | 0.01 ms | 0.02 ms | 2 ns |
| `orderings(30_000)` | 121,288 | 20 ms | 4.5 ms | 9 ms | 2 ns |
| `orderings_with_repeats([1_250; 4])` | 3,005 | 0.6 ms | 0.06 ms | 0.11 ms | 2 ns |
| `selections(10_000, 5_000)` | 3,009 | 1.4 ms | 0.12 ms | 0.18 ms | 2 ns |
| `selections(100_000, 1_000)` | 2,431 | 30 ms | 0.5 ms | 0.6 ms | 2 ns |
| `selections(1_000_000_000, 400)` | 2,732 | 0.07 ms | 1.4 ms | 1.4 ms | 2 ns |
| `groupings([5; 300])` | 2,877 | 0.2 ms | 0.03 ms | 0.07 ms | 2 ns |
| `partitions(1_000, 1, 1_000)` | 1,928 | 8 ms | 0.03 ms | 0.05 ms | 2 ns |

**Some shapes are far slower to walk.** A step searches back for the last number that can be raised,
and rewrites the list from there, so it can take time in proportion to the length. That's usual when
nearly all of an arrangement is forced: `selections(10_000, 9_997)`, `groupings([3, 5_000])` and
`partitions(1_000, 998, 998)` take 1,000 to 9,000 ns a step, depending on where the walk is. For the
first, walk `selections(10_000, 3)` as the items to leave out. For the second, walk
`orderings_with_repeats([3, 5_000])`, which has the same lists. Both take a few nanoseconds.

**A shuffled step** is an unrank, and some passes over the index to find it. A walk keeps nothing of
the positions that it has visited. These are from one run of bench/main.stet, on a shared Xeon.

| Space | Digits | Unrank | A shuffled step |
|-|-:|-:|-:|
| `selections(49, 6)` | 8 | 0.1 µs | 0.5 µs |
| `orderings(52)` | 68 | 0.3 µs | 0.7 µs |
| `orderings(1_000)` | 2,568 | 20 µs | 26 µs |
| `orderings(30_000)` | 121,288 | 12 ms | 18 ms |
| `orderings_with_repeats([1_250; 4])` | 3,005 | 131 µs | 139 µs |
| `selections(10_000, 5_000)` | 3,009 | 233 µs | 237 µs |
| `selections(1_000_000_000, 400)` | 2,732 | 1.8 ms | 2.2 ms |
| `groupings([5; 300])` | 2,877 | 92 µs | 102 µs |
| `partitions(3_000, 10, 10)` | 2,994 | 14 µs | 27 µs |
| `partitions(1_000, 1, 1_000)` | 1,928 | 58 µs | 74 µs |

A list adds a binary search to each step, which is about 0.1 µs for 5,000 indexes. Making the
shuffle takes a `position_of_index` for each, and it keeps three numbers for each. For 5,000 long
indexes in `orderings(1_000)`, that's about 50 ms and 20 MB, so make it once and share it.

bench/campaign.stet times a whole test campaign on ten spaces, in 2 to 3 s and 9 MB.

**Make a space once, and share it.** It keeps the counts that typical arrangements need, and the
times above are for those. One that's far from typical, such as the first or the last, takes 5 to 15
times as long, except in `orderings`. In `partitions` it can take a hundred times as long or more,
which is 2 to 4 ms with 1,000 items.

**Choosing thousands of items from far more is slow.** Once the table below has no room, the time
grows as the cube of the number chosen. A rank or an unrank takes 0.1 s for 2,000 of 10,000,000,
and 2.5 s for 5,000.

**Choosing all but a few** costs about what choosing the few does, plus reading or writing the list.
A rank or an unrank takes 0.05 s for 9,999,000 of 10,000,000. But such a space keeps no table, so
where a table helps most, the few are quicker: 0.2 ms for 500 of 100,000, and 2 ms for all but 500.

**Partitions into thousands of groups are slow.** With 4,000 items in any number of groups, the space
takes 1 s to make and 0.2 s to unrank, in about 100 MB. With 10,000 items, it takes about 40 s to
make, and about 5 s for a rank or an unrank.

`selections` may keep a table of about 4 MiB. `partitions` keeps up to 32 MiB, and about three more
counts for each item. A size can be up to 2^56, and no call limits its work, so check one that comes
from outside.
