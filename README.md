# arrangements

A Stet package that converts permutations, selections and groupings to and from their exact
positions in order, even when those run to thousands of digits. Use it to share out an astronomical
list of test cases, or to reproduce one from a single number.

Add it to a project with `stet add DIR local/arrangements`, where DIR is this folder.

```stet
import big { Nat }
import local/arrangements

fn main() {
  hands = arrangements.selections(52, 5)
  Console.print("{hands.total}")  // 2598960

  hand = hands.unrank(Nat.from_u64(1_000_000))
  Console.print("{hand} is number {hands.rank(hand)}")  // [4, 15, 17, 35, 40] is number 1000000

  // Worker 2 of 8 steps through its own share.
  var walk = hands.walk(hands.share(2, 8)), seen = 0
  while walk.advance() { seen += 1 }
  Console.print("{seen} hands, up to {walk.current}")  // 324870 hands, up to [4, 12, 14, 23, 39]
}
```

demo/main.stet is a longer example, with named items and parallel workers.

## The order

Every arrangement is a list of numbers. A `Space` holds all those of one shape **in dictionary
order**, at the indexes 0 to `total - 1`. Totals and indexes are `big.Nat`s.

| Space | An arrangement lists | For example |
|-|-|-|
| `orderings(size)` | The items 0 to `size - 1`, in some order | `(3)`: 012, 021, 102, 120, 201, 210 |
| `orderings_with_repeats(counts)` | `counts[k]` copies of each `k`, in some order | `([2, 1])`: 001, 010, 100 |
| `selections(size, chosen)` | The chosen items, in rising order | `(3, 2)`: 01, 02, 12 |
| `groupings(sizes)` | Each item's group, for groups of these sizes | `([2, 2])`: 0011, 0101, 0110 |
| `partitions(size, fewest, most)` | Each item's group, for `fewest` to `most` groups of any sizes | `(3, 2, 2)`: 001, 010, 011 |

Groups have no names, so each division appears once. A partition numbers its groups in the order of
their first items. A grouping numbers them from the smallest up, and then by their first items. For
named groups, use `orderings_with_repeats(sizes)`.

## Calls

| Call | What it does |
|-|-|
| `space.total`, `space.length` | How many arrangements there are, and how many numbers each has. |
| `space.unrank(index)` | Returns the arrangement, or fails with `IndexOutOfRange`. |
| `space.rank(list)` | Returns the index, or fails with `NotAnArrangement`. `space.has(list)` just asks. |
| `space.split(parts)` | Returns even `Range`s, each from `start` up to but not including `end`. |
| `space.share(part, parts)` | Returns one of those, counting from 0, without making the others. |
| `space.walk(range)` | Starts a `Walk`, or fails with `IndexOutOfRange`. Call `advance()`, and while it's true read `current`. `rest()` is the range that's left. |
| `space.normalize(list)` | Sorts a selection, or renumbers groups, into the form that `rank` accepts. |
| `members(list)` | Lists the items in each group of a grouping or a partition. |
| `Kinds<T>.of(items)` | Numbers your own items, with equal ones alike. It has `counts`, `numbers(items)` and `items(numbers)`. |

To read an index from text, use `Nat.parse_decimal(text, max_digits)`. Its default is 5,000 digits.

## Speed

Long counts are updated by single-word multiplications and exact divisions, with as many factors in
each pass as fit in a word. Most multiplications go eight digits at a time, by fused multiply-adds
that lose nothing to rounding, so a target that has to emulate those will be much slower. A walk
does one unrank, and after that only rewrites the end of its list. These times are from
bench/main.stet, on one core of a 2.7 GHz Xeon with AVX-512.

| Space | Digits | Making it | Rank | Unrank | A walk's step |
|-|-:|-:|-:|-:|-:|
| `orderings(1_000)` | 2,568 | 0.1 ms | 0.01 ms | 0.02 ms | 2 ns |
| `orderings(30_000)` | 121,288 | 20 ms | 4.5 ms | 9 ms | 2 ns |
| `orderings_with_repeats([1_250; 4])` | 3,005 | 0.6 ms | 0.06 ms | 0.11 ms | 2 ns |
| `selections(10_000, 5_000)` | 3,009 | 1.4 ms | 0.12 ms | 0.18 ms | 2 ns |
| `selections(100_000, 1_000)` | 2,431 | 30 ms | 0.5 ms | 0.6 ms | 2 ns |
| `selections(1_000_000_000, 400)` | 2,732 | 0.07 ms | 1.4 ms | 1.4 ms | 2 ns |
| `groupings([5; 300])` | 2,877 | 0.2 ms | 0.03 ms | 0.07 ms | 2 ns |
| `partitions(1_000, 1, 1_000)` | 1,928 | 8 ms | 0.03 ms | 0.05 ms | 2 ns |

bench/campaign.stet times a whole test campaign on ten spaces, in 2 to 3 s and 9 MB.

**Make a space once, and share it.** It keeps the counts that typical arrangements need, and the
times above are for those. One that's far from typical, such as the first or the last, takes 5 to 15
times as long, except in `orderings`. In `partitions` it can take a hundred times as long or more,
which is 2 to 4 ms with 1,000 items.

`selections` may keep a table of about 4 MiB. `partitions` keeps up to 32 MiB, and about three more
counts for each item. With 4,000 items in any number of groups, it takes 1 s to make and 0.2 s to
unrank, in about 100 MB. A size can be up to 2^56, and no call limits its work, so check one that
comes from outside.

## What's proved, and what's tested

Proved, for calls that return:
- `split` gives as many ranges as were asked for. Each index below the total is in exactly one, they
  hold nothing else, and their sizes differ by at most one. `share` gives the same ranges.
- `unrank` fails exactly when the index isn't below `total`, and `walk` exactly when the range ends
  above it.
- `rank` fails exactly when `has` is false.

Only tested: that `total` and `has` are right, that ranking and unranking are inverses and follow
the order above, that a walk visits just its range, and `normalize`, `members` and `Kinds`. Small
spaces are compared with a list of every arrangement, longer ones with plain counting formulas, and
twelve with thousands of digits with answers from a separate program. The vector arithmetic is
compared with `big`, and each shortcut with a plain way to the same answer.

Checked on every call: where `unrank` guesses its choices from rounded counts, it subtracts exactly
what they pass over, and only returns them if that uses up the index.

Checked at run time, with a panic: a negative size or count, an empty group in `groupings`, no
parts, a `part` that isn't below `parts`, a range that ends before it starts, and a number that
`Kinds.items` doesn't know. The package isn't proved to be free of other panics.
