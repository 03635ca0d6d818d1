# Reviews

## 2027-01-08, of c93939a

**No bug found.** No valid call gave a wrong answer or panicked.

What I tried, from callers that aren't committed:
- 1,395 small shapes against a full listing in Python, including empty and impossible ones: every
  rank and unrank, bad lists, the total as an index, and walks that stop part of the way. Each was
  also shuffled with a list that was empty, had repeats or was longer than the total.
- 37,000 arrangements in 2,100 large shapes of all five families, ranked with Python's integers.
  Many had long sorted runs, were crowded at one end, or began their groups very early or late.
- 1.3 million round trips, mostly where a choice begins or ends. They took in every size of
  `orderings` up to 2,000, and partitions whose `most` is a power of two.
- test/shapes.stet on 150,000 new seeds, on 8,000 at five times the size, and on 150 under valgrind,
  which has no AVX-512. test/partition_edges.stet up to 130 items.
- Lists of 20,000 long indexes that differ only in their high or their low bits, walked by seven
  parallel workers. How well neighboring positions and seeds mix, for 19 totals from 2 to 1,025.
- `Kinds` of signed zeros, tuples, lists and odd text, counts that have to be refused, and
  README.md's three examples in a new project.
- Times for about 50 shapes, each at its first, last, middle and other indexes.

For the owner to decide. README.md names each of these gaps, though not these sizes. The times are
from a shared machine.
1. **Is it enough that `rank` and `unrank` are only tested at thousands of digits?** That's the size
   that SPEC.md is about. No `rank` checks its answer, and nor does `unrank` in `orderings`, so a
   slip there would be silent. I found none.
2. **Is it all right that one unrank of a large selection can take most of a minute?** In
   `selections(5_000_000, 10_000)`, whose total has 31,327 digits, a typical index takes 10 s and
   the last takes 42 s. Every shuffled step is such an unrank.
3. **Is it all right that shapes with nearly everything forced are slow, even with short totals?**
   - `partitions(100_000, 99_500, 99_500)` has 3,715 digits. It takes 6 s to make, 5 to 9 s for most
     ranks and unranks, and 760 MB.
   - An unrank in `selections(10_000_000, 9_999_000)` takes 4 s. One in
     `selections(100_000_000, 1_000)`, which has more digits, takes 0.03 s.
   - A walk's step in `groupings([3, 20_000])` takes up to 57 µs. That grows with the length and no
     faster, as NOTES.md allows.
4. **Should `Kinds` keep 0.0 and -0.0 apart?** `[0.0, -0.0, 1.0]` comes back as `[0.0, 0.0, 1.0]`,
   as NOTES.md says. So a test of float code would never be given the -0.0, and nothing warns of it.
