# arrangements

A Stet package that converts permutations, selections and groupings to and from their exact
indexes in order, even when those run to thousands of digits. Use it to share out an astronomical
list of test cases, to sample it in a shuffled order, or to reproduce one from a single number.

Add it to a project with `stet add DIR local/arrangements`, where DIR is this folder.

```stet
import big { Nat }
import local/arrangements

fn main() {
  hands = arrangements.selections(52, 5)
  Console.print("{hands.total}")  // 2598960

  hand = hands.unrank(Nat.from_u64(1_000_000))
  Console.print("{hand} is number {hands.rank(hand)}")  // [4, 15, 17, 35, 40] is number 1000000

  // Worker 2 of 8 steps through its own share.
  var walk = hands.walk(hands.share(2, 8)), seen = 0
  while walk.advance() { seen += 1 }
  Console.print("{seen} hands, up to {walk.current}")  // 324870 hands, up to [4, 12, 14, 23, 39]
}
```

demo/main.stet is a longer example, with named items and parallel workers.

## The order

Every arrangement is a list of numbers. A `Space` holds all those of one shape **in dictionary
order**, at the indexes 0 to `total - 1`. Totals and indexes are `big.Nat`s.

| Space | An arrangement lists | For example |
|-|-|-|
| `orderings(size)` | The items 0 to `size - 1`, in some order | `(3)`: 012, 021, 102, 120, 201, 210 |
| `orderings_with_repeats(counts)` | `counts[k]` copies of each `k`, in some order | `([2, 1])`: 001, 010, 100 |
| `selections(size, chosen)` | The chosen items, in rising order | `(3, 2)`: 01, 02, 12 |
| `groupings(sizes)` | Each item's group, for groups of these sizes | `([2, 2])`: 0011, 0101, 0110 |
| `partitions(size, fewest, most)` | Each item's group, for `fewest` to `most` groups of any sizes | `(3, 2, 2)`: 001, 010, 011 |

Groups have no names, so each division appears once. A partition numbers its groups in the order of
their first items. A grouping numbers them from the smallest up, and then by their first items. For
named groups, use `orderings_with_repeats(sizes)`, whose numbers `members` keeps.

## Calls

| Call | What it does |
|-|-|
| `space.total`, `space.length` | How many arrangements there are, and how many numbers each has. |
| `space.unrank(index)` | Returns the arrangement, or fails with `IndexOutOfRange`. |
| `space.rank(list)` | Returns the index, or fails with `NotAnArrangement`. `space.has(list)` just asks. |
| `space.split(parts)` | Returns even `Range`s, each from `start` up to but not including `end`. |
| `space.share(part, parts)` | Returns one of those, counting from 0, without making the others. |
| `range.split(parts)`, `range.share(part, parts)` | The same for any range. Part p of n starts at `start + size × p / n`, rounded down. |
| `space.walk(range)` | Starts a `Walk`, or fails with `IndexOutOfRange`. Call `advance()`, and while it's true read `current`. `rest()` is the range that's left. |
| `space.normalize(list)` | Sorts a selection, or renumbers groups, into the form that `rank` accepts. |
| `members(list)` | Lists the items of group g at place g, in rising order, for each g from 0 to the largest in the list. A number that no item has gets an empty group. |
| `Kinds<T>.of(items)` | Numbers your own items, with equal ones alike. It has `counts`, `numbers(items)` and `items(numbers)`. |

To read an index from text, use `Nat.parse_decimal(text, max_digits)`. Its default is 5,000 digits.
To keep an index or a range in JSON, see "Saving a walk as JSON".

## Shuffles

In dictionary order, a walk through a huge space only sees near copies of its first arrangement.
`space.shuffle(seed)`, for any `u64`, holds every arrangement once in a well mixed order, at the
**positions** 0 to `total - 1`. An **index** still means the place in dictionary order.

```stet
import big { Nat }
import local/arrangements

fn main() {
  orders = arrangements.orderings(52)
  shuffle = orders.shuffle(2027)

  // Worker 1 of 4 tries its share of a sample of 200, which is the positions 50 to 99.
  var walk = shuffle.walk(shuffle.sample(Nat.from_u64(200)).share(1, 4))
  while walk.advance() {
    if suite_fails(walk.current) {
      Console.print("Position {walk.position} fails. Its index is {walk.index}.")  // Position 94

      // Anyone can reproduce it from the index, without the seed.
      Console.print("Fails again: {suite_fails(orders.unrank(walk.index))}")  // true
    }
  }
}

// Test 7 fails if it runs directly after test 31.
fn suite_fails(order: [Int]) -> Bool {
  any at in 1..order.size { order[at - 1] == 31 and order[at] == 7 }
}
```

demo/sample.stet runs all four workers in parallel.

| Call | What it does |
|-|-|
| `shuffle.arrangement_at(position)`, `shuffle.index_at(position)` | Returns what a position holds, or fails with `IndexOutOfRange`. |
| `shuffle.position_of(list)` | Returns the list's position, or fails with `NotAnArrangement`. |
| `shuffle.position_of_index(index)` | Returns the index's position, or fails with `IndexOutOfRange`. |
| `shuffle.sample(n)` | Returns the `Range` of the first `n` positions, or of all if there are fewer. So a larger sample goes on from a smaller one. |
| `shuffle.walk(range)` | Starts a `ShuffledWalk` through a range of positions, or fails with `IndexOutOfRange`. Call `advance()`, and while it's true read `current`, `position` and `index`. `rest()` is the range that's left. |
| `shuffle.space`, `shuffle.seed`, `shuffle.listed` | What it was made from. `listed` has the indexes that come first, if any. |

Several threads can use one shuffle at once, each with its own walk. A shuffle borrows its space,
and a shuffled walk borrows its shuffle, so no tables are copied. To resume later or elsewhere, keep
the seed, any list and the walk's `rest()`. A `Range` doesn't know whether it holds positions or
indexes, so give that to a shuffle with the same seed and list.

### Trying chosen arrangements first

`space.shuffle_starting_with(seed, indexes)` makes a shuffle whose first positions hold those
indexes, in the order given. It fails with `IndexOutOfRange` if one isn't below the total. All the
calls above work on it, and the listed arrangements count toward a sample.

```stet
import big { Nat }
import local/arrangements

fn main() {
  orders = arrangements.orderings(4)

  // An order that failed last night, the order as written, and its reverse.
  first = [orders.rank([1, 3, 2, 0]), orders.rank([0, 1, 2, 3]), orders.rank([3, 2, 1, 0])]
  shuffle = orders.shuffle_starting_with(0, first)
  var walk = shuffle.walk(shuffle.sample(Nat.from_u64(9)))
  for _ in 0..2 {
    if walk.advance() { Console.print("{walk.index}") }  // 11 and 0
  }

  // The seed, the list and what's left are enough to carry on, later or elsewhere.
  again = orders.shuffle_starting_with(shuffle.seed, shuffle.listed)
  var resumed = again.walk(walk.rest())
  while resumed.advance() { Console.print("{resumed.index}") }  // 23, then 6, 20, 22, 2, 13 and 10
}
```

It still holds every arrangement exactly once:
- After the list, the seed's usual order follows from its beginning, **passing over the listed
  indexes.** Above, 23 would usually come between 13 and 10.
- **An index that's listed twice keeps only its first place,** so 5, 9, 5, 2 is the same as 5, 9, 2.
  `shuffle.listed` has each once, and its size is the number of positions that the list takes.

**To resume such a walk, keep the seed, the whole list in its order, and `rest()`,** as well as the
space's shape. The list is needed even once the walk is past it, since it shifts the later
positions. With another list, the same range can miss some arrangements and repeat others, so save
new failures for the next run. An index alone still reproduces its arrangement.

### Saving a walk as JSON

**A plain `Nat` in JSON can only be read back up to 5,000 digits,** and so can a `Range`'s ends.
A longer one is written with no complaint, and then reading fails with "must be a whole number, 0 or
more". Orderings pass that length at 1,776 items. So save each index or position as a `LongNat`, and
each range as a `LongRange`, which read back at any length.

```stet
import json { Json }
import local/arrangements { LongNat, LongRange }

data Saved is Json { seed: u64, listed: List<LongNat>, rest: LongRange }

fn main() {
  orders = arrangements.orderings(2_000)  // The total has 5,736 digits.
  reversed = List.filled_by(2_000, at => 1_999 - at)
  shuffle = orders.shuffle_starting_with(1, [orders.rank(reversed)])
  var walk = shuffle.walk(orders.share(1, 4))
  _ = walk.advance()

  listed = shuffle.listed.map(index => LongNat(index))
  text = json.encode(Saved { seed: shuffle.seed, listed, rest: LongRange(walk.rest()) })

  // Later, or elsewhere.
  saved = json.decode<Saved>(text) catch e {
    Log.line("the saved walk is damaged: {e}")
    return
  }

  again = orders.shuffle_starting_with(saved.seed, saved.listed.map(index => index.number))
  var resumed = again.walk(saved.rest.range())
  if resumed.advance() and walk.advance() {
    Console.print("The same next order: {resumed.current == walk.current}")  // true
  }
}
```

- A walk in dictionary order only needs the `LongRange` of its `rest()`.
- They're written just as a `Nat` and a `Range` are. So to read a record that you saved with those,
  even one that was too long, change its fields' types.
- `json.decode` fails with a `json.Error` if the text is cut short, a number has something that's no
  digit, or a range ends before it starts. It can't tell if one digit was changed to another.
- The time to read a number grows faster than its digits, so limit the size of text from outside.

### The recipe

Which index a position holds depends only on the seed, the total and any list, and no later version
will change it. This is the seed's usual order, which a list changes as described above. The numbers
below the total fill a grid, row by row. Each round reflects every row and then every column, about
a point that comes from a hash. It isn't meant to keep a secret.

This Python is the definition. Its integers have no limit, `//` rounds down, and `%` is never
negative. To go from an index to its position, make the same reflections in the opposite order.

```python
def mix(seed, n):  # Output number n of SplitMix64, counting from 0.
    z = (seed + (n + 1) * 0x9E3779B97F4A7C15) % 2**64
    z = (z ^ (z >> 30)) * 0xBF58476D1CE4E5B9 % 2**64
    z = (z ^ (z >> 27)) * 0x94D049BB133111EB % 2**64
    return z ^ (z >> 31)

def hash(seed, number):  # Mixes in its 64-bit words, from the lowest. The number 0 has none.
    while number > 0:
        seed, number = mix(seed, number % 2**64), number >> 64
    return seed

def noise(seed, words):
    return sum(mix(seed, n) << (64 * n) for n in range(words))

def index_at(seed, total, position):
    key = hash(mix(0, seed), total)
    bits = total.bit_length()
    column_bits = max(bits // 2, bits - 32)
    full_width = 2**column_bits
    full_rows, last_width = divmod(total, full_width)
    row, column = divmod(position, full_width)
    for r in range(4 + 32 // bits):
        width = full_width if row < full_rows else last_width
        column = (noise(mix(mix(key, 2 * r), row), column_bits // 64 + 2) - column) % width
        height = full_rows + 1 if column < last_width else full_rows
        row = (hash(mix(key, 2 * r + 1), column) - row) % height
    return row * full_width + column
```

With seed 0 and a total of 24, the first positions hold the indexes 6, 20, 22, 2, 13 and 23. With
seed 2^64 − 1 and a total of 10^30, position 0 holds 411210655774098483226495030813.

## Speed

Long counts are updated by single-word multiplications and exact divisions, with as many factors in
each pass as fit in a word. Most multiplications go eight digits at a time, by fused multiply-adds
that lose nothing to rounding, so a target that has to emulate those will be much slower. A walk in
dictionary order does one unrank, and after that needs no long arithmetic. These times are from
bench/main.stet, on one core of a 2.7 GHz Xeon with AVX-512.

| Space | Digits | Making it | Rank | Unrank | A walk's step |
|-|-:|-:|-:|-:|-:|
| `orderings(1_000)` | 2,568 | 0.1 ms | 0.01 ms | 0.02 ms | 2 ns |
| `orderings(30_000)` | 121,288 | 20 ms | 4.5 ms | 9 ms | 2 ns |
| `orderings_with_repeats([1_250; 4])` | 3,005 | 0.6 ms | 0.06 ms | 0.11 ms | 2 ns |
| `selections(10_000, 5_000)` | 3,009 | 1.4 ms | 0.12 ms | 0.18 ms | 2 ns |
| `selections(100_000, 1_000)` | 2,431 | 30 ms | 0.5 ms | 0.6 ms | 2 ns |
| `selections(1_000_000_000, 400)` | 2,732 | 0.07 ms | 1.4 ms | 1.4 ms | 2 ns |
| `groupings([5; 300])` | 2,877 | 0.2 ms | 0.03 ms | 0.07 ms | 2 ns |
| `partitions(1_000, 1, 1_000)` | 1,928 | 8 ms | 0.03 ms | 0.05 ms | 2 ns |

**Some shapes are far slower to walk.** A step searches back for the last number that can be raised,
and rewrites the list from there, so it can take time in proportion to the length. That's usual when
nearly all of an arrangement is forced: `selections(10_000, 9_997)`, `groupings([3, 5_000])` and
`partitions(1_000, 998, 998)` take 1,000 to 9,000 ns a step, depending on where the walk is. For the
first, walk `selections(10_000, 3)` as the items to leave out. For the second, walk
`orderings_with_repeats([3, 5_000])`, which has the same lists. Both take a few nanoseconds.

**A shuffled step** is an unrank, and some passes over the index to find it. A walk keeps nothing of
the positions that it has visited. These are from one run of bench/main.stet, on a shared Xeon.

| Space | Digits | Unrank | A shuffled step |
|-|-:|-:|-:|
| `selections(49, 6)` | 8 | 0.1 µs | 0.5 µs |
| `orderings(52)` | 68 | 0.3 µs | 0.7 µs |
| `orderings(1_000)` | 2,568 | 20 µs | 26 µs |
| `orderings(30_000)` | 121,288 | 12 ms | 18 ms |
| `orderings_with_repeats([1_250; 4])` | 3,005 | 131 µs | 139 µs |
| `selections(10_000, 5_000)` | 3,009 | 233 µs | 237 µs |
| `selections(1_000_000_000, 400)` | 2,732 | 1.8 ms | 2.2 ms |
| `groupings([5; 300])` | 2,877 | 92 µs | 102 µs |
| `partitions(3_000, 10, 10)` | 2,994 | 14 µs | 27 µs |
| `partitions(1_000, 1, 1_000)` | 1,928 | 58 µs | 74 µs |

A list adds a binary search to each step, which is about 0.1 µs for 5,000 indexes. Making the
shuffle takes a `position_of_index` for each, and it keeps three numbers for each. For 5,000 long
indexes in `orderings(1_000)`, that's about 50 ms and 20 MB, so make it once and share it.

bench/campaign.stet times a whole test campaign on ten spaces, in 2 to 3 s and 9 MB.

**Make a space once, and share it.** It keeps the counts that typical arrangements need, and the
times above are for those. One that's far from typical, such as the first or the last, takes 5 to 15
times as long, except in `orderings`. In `partitions` it can take a hundred times as long or more,
which is 2 to 4 ms with 1,000 items.

**Choosing thousands of items from far more is slow.** Once the table below has no room, the time
grows as the cube of the number chosen. A rank or an unrank takes 0.1 s for 2,000 of 10,000,000,
and 2.5 s for 5,000.

**Choosing all but a few** costs about what choosing the few does, plus reading or writing the list.
A rank or an unrank takes 0.05 s for 9,999,000 of 10,000,000. But such a space keeps no table, so
where a table helps most, the few are quicker: 0.2 ms for 500 of 100,000, and 2 ms for all but 500.

`selections` may keep a table of about 4 MiB. `partitions` keeps up to 32 MiB, and about three more
counts for each item. With 4,000 items in any number of groups, it takes 1 s to make and 0.2 s to
unrank, in about 100 MB. A size can be up to 2^56, and no call limits its work, so check one that
comes from outside.

## What's proved, and what's tested

In short, splitting, stepping and a shuffle's order are proved at any size. `rank`, `unrank` and
where a walk starts are proved for some smaller spaces, and tested for the rest.

The proofs say that a call's answer is right if it returns. **That a valid call ends and doesn't
panic is only tested,** except where the list below says so. `stet add` lists the guards and loops
that aren't proved.

The claims use the definitions in rules/, and rely on `big`'s claims. Those that take several calls
are in proved.stet.

**Proved for every space:**
- `has` is true of exactly the lists that the table under "The order" describes, and `rank` fails on
  exactly the others.
- `unrank` fails exactly when the index isn't below `total`, and `walk` exactly when the range ends
  above it.
- `split` gives as many ranges as were asked for. Each index below the total, or each number of the
  range that's split, is in exactly one, they hold nothing else, and their sizes differ by at most
  one. `share` gives the same ranges.
- A `Walk` visits as many arrangements as its range has indexes, and each after the first is the
  very next in dictionary order. `rest()` holds the last indexes of the range, as many as are left.
- Whatever the seed and the list, and however long the total, a shuffle has every index at exactly
  one position. `index_at` and `position_of_index` undo each other, and depend only on the seed, the
  total and the list. With no list, or an empty one, they follow the recipe as rules/recipe.stet
  restates it, with the code's own `mix`. That this matches the Python above is only tested.
- The listed indexes come first, in the order in which they're first listed, and the others keep the
  order that they have without a list. A list is rejected exactly when it has an index that isn't
  below the total.
- A shuffle rejects exactly the positions and indexes that aren't below the total, the lists that
  aren't arrangements, and the ranges that end above the total. `sample` is as described above.
- A `ShuffledWalk` visits each position of its range once, in order, even if it stops and another
  takes over its `rest()`. Its `index` is the position's, and `current` is what unranking that gives.
- `has`, `index_at`, `position_of_index`, and `share` with a `part` below `parts`, always end and
  never panic, unless `big`'s recursion runs out of stack.

**Proved except for `partitions`:** `total` counts every arrangement once, however large it is.

**Proved for saving:** a record like the `Saved` above reads back from JSON with the seed, the list
and the range that were put in it, however many digits they have. That damaged text gives an error
is only tested.

**Proved for `members`:** item i is among the members at place g exactly when the list has g for
item i. Each group is in rising order, and the last is that of the largest number.

**Proved for `Kinds` of `Int`, `F64` and `Text`:** equal items have one kind, `counts` says how many
there are of it, and each item's number gives back an equal item. Since 0.0 equals -0.0, both come
back as the same one.

**Proved for the spaces below:** `rank` returns the number of arrangements that come earlier in
dictionary order, `unrank` returns the arrangement with that rank, each undoes the other, and a `Walk`
starts at its range's start. A shuffle holds each arrangement exactly once, and `arrangement_at` and
`position_of` undo each other.

| Space | Proved when |
|-|-|
| `orderings` | There are 1 to 64 items. |
| `selections` | There are at most 960 items, or fewer than 32 are chosen. |
| `orderings_with_repeats` with two counts | They add up to at most 960, or one is below 32. |
| `orderings_with_repeats` with one count, or 3 to 8 | There are at most 2^48 items, and the total is below 2^960, which has 289 digits. A count of 0 is still one of the counts. |
| `groupings` | There are 1 to 8 groups, at most 2^48 items, and the total is below 2^960. |
| `partitions` | Never. |

No total in that table reaches 500 digits. So **with thousands of digits, take `rank` and `unrank`
as only tested,** along with whatever uses them: where a walk starts, and a shuffle's step from an
index to its arrangement and back. Most such spaces multiply in floats, and the prover can't show
that those products are exact. The multiplications and exact divisions by 64-bit words, in
counting/words.stet, are proved at any length.

**Only tested:** `rank`, `unrank` and a walk's start in all other spaces, the totals of `partitions`,
the float arithmetic, `normalize`, `Kinds` of other types, and how well a shuffle mixes.
- Small spaces are compared with a list of every arrangement, and longer ones with plain formulas.
- test/shapes.stet compares 2,000 random shapes with a plain model, mostly at the indexes where
  rounding matters. After changing a shortcut, build it and run `shapes FIRST_SEED COUNT SCALE` for
  more and larger ones.
- test/partition_edges.stet makes round trips on both sides of 430,000 choices in partitions.
- test/growth.stet checks that where a total stays short, time doesn't grow as the length's square.
- test/waits.stet checks that choosing all but a few takes about as long as ordering two kinds, and
  that the order of the counts or sizes doesn't change how long a space takes to make.
- test/large.stet compares twelve spaces that have thousands of digits with the answers of
  test/large_numbers.py, and makes round trips in their shuffles. It also tries a shuffle that
  starts with 5,000 long indexes, and saves and resumes a walk whose numbers have 121,288 digits.
- test/saving_example.py runs this page's example of saving a walk.
- Shuffles of 2 arrangements up to thousands of digits are tested for even counts, and for unrelated
  neighboring positions and seeds. test/shuffle_recipe.py runs the Python on this page, and the
  package has to give the same numbers.
- The float arithmetic is compared with `big`, on the largest digits and words that it allows.

**Checked on every call:**
- In a large space, `unrank` may guess an arrangement from rounded counts. It then checks the guess
  against the index, with the same float arithmetic. After a wrong guess it goes a slower way, or in
  `partitions` it may panic. Tests force wrong guesses to see that.
- **That check doesn't cover** any `rank`, `unrank` in `orderings`, or a partition's items after all
  `most` groups have begun.
- The float arithmetic panics if a multiplier, or a digit in a sum of many products, is too large
  for the answer to be exact. That its other digits stay small enough is only tested.
- `position_of` panics if `rank` gives an index that isn't below the total.
- A `Walk` starts from a list that's an arrangement, or else it panics.

**Refused with a panic:** a negative size or count, counts that add up to more than 2^56, an empty
group in `groupings`, no parts, a `part` that isn't below `parts`, a range that ends before it
starts, a negative number for `members`, an item for `Kinds.of` that is or holds a NaN, and a number
that `Kinds.items` doesn't know.
