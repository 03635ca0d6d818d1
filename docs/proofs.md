# What's proved and what's tested, in full

[README.md](../README.md) has the summary, and this is its fine print.

The proofs say that a call's answer is right if it returns. **That a valid call ends and doesn't
panic is only tested,** except where the list below says so. `stet add` lists the guards and loops
that aren't proved.

The claims use the definitions in rules/, and rely on `big`'s claims. Those that take several calls
are in proved.stet.

**Proved for every space:**
- `has` is true of exactly the lists that README.md's table of spaces describes, and `rank` fails on
  exactly the others.
- `unrank` fails exactly when the index isn't below `total`, and `walk` exactly when the range ends
  above it.
- `split` gives as many ranges as were asked for. Each index below the total, or each number of the
  range that's split, is in exactly one, they hold nothing else, and their sizes differ by at most
  one. `share` gives the same ranges.
- A `Walk` visits as many arrangements as its range has indexes, and each after the first is the
  very next in dictionary order. `rest()` holds the last indexes of the range, as many as are left.
- Whatever the seed and the list, and however long the total, a shuffle has every index at exactly
  one position. `index_at` and `position_of_index` undo each other, and depend only on the seed, the
  total and the list. With no list, or an empty one, they follow the recipe as rules/recipe.stet
  restates it, with the code's own `mix`. That this matches README.md's Python is only tested.
- The listed indexes come first, in the order in which they're first listed, and the others keep the
  order that they have without a list. A list is rejected exactly when it has an index that isn't
  below the total.
- A shuffle rejects exactly the positions and indexes that aren't below the total, the lists that
  aren't arrangements, and the ranges that end above the total. `sample(n)` is the first n
  positions, or all of them if there are fewer.
- A `ShuffledWalk` visits each position of its range once, in order, even if it stops and another
  takes over its `rest()`. Its `index` is the position's, and `current` is what unranking that gives.
- `has`, `index_at`, `position_of_index`, and `share` with a `part` below `parts`, always end and
  never panic, unless `big`'s recursion runs out of stack.

**Proved except for `partitions`:** `total` counts every arrangement once, however large it is.

**Proved for saving:** a record like README.md's `Saved` reads back from JSON with the seed, the list
and the range that were put in it, however many digits they have. That damaged text gives an error
is only tested.

**Proved for `members`:** item i is among the members at place g exactly when the list has g for
item i. Each group is in rising order, and the last is that of the largest number.

**Proved for `Kinds` of `Int`, `F64` and `Text`:** equal items have one kind, `counts` says how many
there are of it, and each item's number gives back an equal item. Since 0.0 equals -0.0, both come
back as the same one.

**Proved for the spaces below:** `rank` returns the number of arrangements that come earlier in
dictionary order, `unrank` returns the arrangement with that rank, each undoes the other, and a `Walk`
starts at its range's start. A shuffle holds each arrangement exactly once, and `arrangement_at` and
`position_of` undo each other.

| Space | Proved when |
|-|-|
| `orderings` | There are 1 to 64 items. |
| `selections` | There are at most 960 items, or fewer than 32 are chosen. |
| `orderings_with_repeats` with two counts | They add up to at most 960, or one is below 32. |
| `orderings_with_repeats` with one count, or 3 to 8 | There are at most 2^48 items, and the total is below 2^960, which has 289 digits. A count of 0 is still one of the counts. |
| `groupings` | There are 1 to 8 groups, at most 2^48 items, and the total is below 2^960. |
| `partitions` | Never. |

rules/bounds.stet says where 960 and 32 come from.

No total in that table reaches 500 digits. So **with thousands of digits, take `rank` and `unrank`
as only tested,** along with whatever uses them: where a walk starts, and a shuffle's step from an
index to its arrangement and back. Most such spaces multiply in floats, and the prover can't show
that those products are exact. The multiplications and exact divisions by 64-bit words, in
counting/words.stet, are proved at any length.

**Only tested:** `rank`, `unrank` and a walk's start in all other spaces, the totals of `partitions`,
the float arithmetic, `normalize`, `Kinds` of other types, and how well a shuffle mixes.
- Small spaces are compared with a list of every arrangement, and longer ones with plain formulas.
- test/shapes.stet compares 2,000 random shapes with a plain model, mostly at the indexes where
  rounding matters. After changing a shortcut, build it and run `shapes FIRST_SEED COUNT SCALE` for
  more and larger ones.
- test/partition_edges.stet makes round trips on both sides of 430,000 choices in partitions.
- test/growth.stet checks that where a total stays short, time doesn't grow as the length's square.
- test/waits.stet checks that choosing all but a few takes about as long as ordering two kinds, and
  that the order of the counts or sizes doesn't change how long a space takes to make.
- test/large.stet compares twelve spaces that have thousands of digits with the answers of
  test/large_numbers.py, and makes round trips in their shuffles. It also tries a shuffle that
  starts with 5,000 long indexes, and saves and resumes a walk whose numbers have 121,288 digits.
- test/examples.py runs the examples in README.md and docs/, including that of saving a walk, and
  compares what they print with what's shown.
- Shuffles of 2 arrangements up to thousands of digits are tested for even counts, and for unrelated
  neighboring positions and seeds. test/shuffle_recipe.py runs the Python in README.md, and the
  package has to give the same numbers.
- The float arithmetic is compared with `big`, on the largest digits and words that it allows.

**Checked on every call:**
- In a large space, `unrank` may guess an arrangement from rounded counts. It then checks the guess
  against the index, with the same float arithmetic. After a wrong guess it goes a slower way, or in
  `partitions` it may panic. Tests force wrong guesses to see that.
- **That check doesn't cover** any `rank`, `unrank` in `orderings`, or a partition's items after all
  `most` groups have begun.
- The float arithmetic panics if a multiplier, or a digit in a sum of many products, is too large
  for the answer to be exact. That its other digits stay small enough is only tested.
- `position_of` panics if `rank` gives an index that isn't below the total.
- A `Walk` starts from a list that's an arrangement, or else it panics.
