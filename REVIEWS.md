# Reviews

## 2027-01-08, of c93939a

**No bug found.** No valid call gave a wrong answer or panicked.

What I tried, from callers that aren't committed:
- 1,395 small shapes against a full listing in Python, including empty and impossible ones: every
  rank and unrank, bad lists, the total as an index, and walks that stop part of the way. Each was
  also shuffled with a list that was empty, had repeats or was longer than the total.
- 37,000 arrangements in 2,100 large shapes of all five families, ranked with Python's integers.
  Many had long sorted runs, were crowded at one end, or began their groups very early or late.
- 1.3 million round trips, mostly where a choice begins or ends. They took in every size of
  `orderings` up to 2,000, and partitions whose `most` is a power of two.
- test/shapes.stet on 150,000 new seeds, on 8,000 at five times the size, and on 150 under valgrind,
  which has no AVX-512. test/partition_edges.stet up to 130 items.
- Lists of 20,000 long indexes that differ only in their high or their low bits, walked by seven
  parallel workers. How well neighboring positions and seeds mix, for 19 totals from 2 to 1,025.
- `Kinds` of signed zeros, tuples, lists and odd text, counts that have to be refused, and
  README.md's three examples in a new project.
- Times for about 50 shapes, each at its first, last, middle and other indexes.

For the owner to decide. README.md names each of these gaps, though not these sizes. The times are
from a shared machine.
1. **Is it enough that `rank` and `unrank` are only tested at thousands of digits?** That's the size
   that SPEC.md is about. No `rank` checks its answer, and nor does `unrank` in `orderings`, so a
   slip there would be silent. I found none.
2. **Is it all right that one unrank of a large selection can take most of a minute?** In
   `selections(5_000_000, 10_000)`, whose total has 31,327 digits, a typical index takes 10 s and
   the last takes 42 s. Every shuffled step is such an unrank.
3. **Is it all right that shapes with nearly everything forced are slow, even with short totals?**
   - `partitions(100_000, 99_500, 99_500)` has 3,715 digits. It takes 6 s to make, 5 to 9 s for most
     ranks and unranks, and 760 MB.
   - An unrank in `selections(10_000_000, 9_999_000)` takes 4 s. One in
     `selections(100_000_000, 1_000)`, which has more digits, takes 0.03 s.
   - A walk's step in `groupings([3, 20_000])` takes up to 57 µs. That grows with the length and no
     faster, as NOTES.md allows.
4. **Should `Kinds` keep 0.0 and -0.0 apart?** `[0.0, -0.0, 1.0]` comes back as `[0.0, 0.0, 1.0]`,
   as NOTES.md says. So a test of float code would never be given the -0.0, and nothing warns of it.

## 2027-01-08, of 4f6f7c0, where the last review didn't look

**No bug found.** No valid call gave a wrong answer or panicked.

What I tried, from a separate project that added the package, in plain builds, `--no-avx512` builds
and a release:
- 62 shapes, with lists of up to 400,000 and up to 1.3 million digits, whose ranks I checked modulo a
  prime in Python. They took in 4,097 and 32,769 kinds or equal groups, thousands of zero counts,
  partitions of up to 100,000 items, and selections on both sides of where tiles stop.
- Indexes chosen for their digits: powers of 2^48, 2^64 and 10, 48-bit digits that are all at a
  carry's edge, simple fractions of the total, and each of those counted back from the end.
- 55,000 shapes in sweeps, with exact totals and 440,000 round trips: every `chosen` for seven sizes
  from 961 to 2,048, sizes where a selection's method changes, and every number of groups for 58
  sizes of partition up to 400.
- 3,000 random shapes of 200 to 10,000 digits, looking for a slow one. They had 35,000 round trips,
  many of them on arrangements made of lowest and highest runs, and a short walk each.
- Spaces of all five families, and some arrangements, made as constants at build time.
- How well shuffles mix for 164 totals from 2^15 to 2^56, in 2,460 chi-squared tests of neighboring
  seeds, neighboring positions, the last two positions, and two in one column. None stood out.
- A copied walk, long shuffles on parallel threads, `Kinds` of a record and of no items, `normalize`
  with extreme names, and saving a walk's seed, list and `rest()` as JSON.

I didn't run a JavaScript, Wasm or ARM build. So rule 7's "on every machine" was only tried on x86-64.

For the owner to decide, beside the last review's four. The times are from a shared machine.
1. **Should README.md warn that a long walk can be saved as JSON, and then not read back?** A record
   with a shuffle's list and a `Range` comes back from `orderings(1_700)`. From `orderings(2_000)`,
   which has 5,736 digits, it's encoded, but decoding fails with "must be a whole number, 0 or more".
   README.md gives `big`'s limit of 5,000 digits only for `parse_decimal`, which can still read them.
2. **Should `members` keep the groups' numbers?** It lists groups by their first items, as its
   comment says and README.md doesn't. In `groupings([3, 1, 2])`, `members([2, 1, 1, 2, 0, 2])` is
   `[[0, 3, 5], [1, 2], [4]]`, so its item 0 is group 2. README.md sends named groups to
   `orderings_with_repeats`, and there `members` gives `[0, 0, 1, 1]` and `[1, 1, 0, 0]` one answer.
3. **Should a partition that can't be met be quick to make?** With `fewest` above `most`, the time
   can grow as the square of the size, though the total is 0. `partitions(100_000, 50_001, 50_000)`
   takes 10 s, and twice that shape takes 39 s. I don't count it as a bug, since the shapes beside it
   that can be met are far too large to use.
4. **Is it all right that partitions into thousands of groups take seconds for each call?** README.md
   gives times up to 4,000 items. `partitions(10_000, 1, 10_000)` takes 40 s to make, 4 s for a rank
   or an unrank, and 470 MB. `partitions(31_383, 29_740, 31_383)` has under 10,000 digits, and takes
   14 s, 2 to 11 s, and 630 MB.
