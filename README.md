# arrangements

This Stet package gives a number to every way of ordering, choosing or grouping some items. It turns
an arrangement into its number and back, exactly, even when the numbers have thousands of digits.
You can use it to share out an astronomical list of test cases among workers, to try a random sample
of them, or to reproduce one case from a single number.

## Numbering arrangements and sharing them out

Add the package to your project with `stet add DIR local/arrangements`, where DIR is this folder.

A `Space` holds all the arrangements of one shape. Each is a list of numbers, and its **index** is
its place in dictionary order, from 0 to `total - 1`. `unrank` finds the arrangement at an index,
and `rank` finds an arrangement's index.

```stet
import big { Nat }
import local/arrangements

fn main() {
  // These are all the hands of 5 cards from a deck of 52.
  hands = arrangements.selections(52, 5)
  Console.print("There are {hands.total} hands.")

  hand = hands.unrank(Nat.from_u64(1_000_000))
  Console.print("{hand} is number {hands.rank(hand)}.")

  // Worker 2 of 8, counting from 0, steps through its own share.
  var walk = hands.walk(hands.share(2, 8)), seen = 0
  while walk.advance() { seen += 1 }
  Console.print("Worker 2 saw {seen} hands, up to {walk.current}.")
}
```

```text
There are 2598960 hands.
[4, 15, 17, 35, 40] is number 1000000.
Worker 2 saw 324870 hands, up to [4, 12, 14, 23, 39].
```

There are five kinds of space, and the same calls work on them all.

| Space | An arrangement lists | For example |
|-|-|-|
| `orderings(size)` | The items 0 to `size - 1`, in some order | `(3)`: 012, 021, 102, 120, 201, 210 |
| `orderings_with_repeats(counts)` | `counts[k]` copies of each `k`, in some order | `([2, 1])`: 001, 010, 100 |
| `selections(size, chosen)` | The chosen items, in rising order | `(3, 2)`: 01, 02, 12 |
| `groupings(sizes)` | Each item's group, for groups of these sizes | `([2, 2])`: 0011, 0101, 0110 |
| `partitions(size, fewest, most)` | Each item's group, for `fewest` to `most` groups of any sizes | `(3, 2, 2)`: 001, 010, 011 |

Groups have no names, so each division appears once. A partition numbers its groups in the order of
their first items. A grouping numbers them from the smallest up, and then by their first items. For
named groups, use `orderings_with_repeats(sizes)`, whose numbers `members` keeps.

## What's proved, and what's only tested

These things are proved at any size:
- The total counts each arrangement once, except in `partitions`, where that's only tested.
- `unrank` rejects exactly the indexes that aren't below the total, and `rank` rejects exactly the
  lists that aren't arrangements.
- A split has each index in exactly one part, and the parts differ in size by at most one.
- Each step of `space.walk` goes to the very next arrangement.
- A shuffle has each index at exactly one position.
- A walk that's saved as shown below reads back with the same numbers.

**`rank` and `unrank` are only proved to give the right answer in smaller spaces.** Those include
orderings of 1 to 64 items, and selections from at most 960 items or of fewer than 32. They're only
tested in `partitions`, and wherever the total has thousands of digits. The same goes for where a
walk starts, and for turning a shuffle's index into its arrangement.

The proofs cover the calls that return. For most calls, it's only tested that they end and don't
panic. How well a shuffle mixes is only tested too. [docs/proofs.md](docs/proofs.md) has the full
list, and says how the tests work.

## Going further

- **To use your own items,** `Kinds<T>.of(items)` numbers them for `orderings_with_repeats`, and
  gives equal items one number. So 0.0 and -0.0 are one kind. To keep them apart, use their bits, as
  in `Kinds<u64>.of(floats.map(float => float.bits()))`. demo/main.stet uses `Kinds`.
- **To try a random sample,** `space.shuffle(seed)` puts every arrangement at one **position** of a
  well mixed order. `space.shuffle_starting_with(seed, indexes)` puts a list of your own first.
  demo/sample.stet shares a sample among parallel workers.
- **Make a space once, and share it.** Most ranks and unranks then take 2 milliseconds or less, even
  with a few thousand digits.
- **Partitions into thousands of groups are slow.** With 10,000 items in any number of groups, it
  takes about 40 seconds to make the space, and about 5 seconds for a rank or an unrank. Choosing
  thousands of items from millions is slow too. No call limits its work, so check any size that
  comes from outside.

[docs/calls.md](docs/calls.md) describes every call, and [docs/speed.md](docs/speed.md) has timings.

## Saving a walk as JSON

JSON only reads a plain `Nat` or `Range` back if its numbers have at most 5,000 digits. So save each
index or position as a `LongNat`, and each range as a `LongRange`, which read back at any length.
To resume a shuffled walk, you need its seed, its whole list and its `rest()`.

```stet
import json { Json }
import local/arrangements { LongNat, LongRange }

data Saved is Json { seed: u64, listed: List<LongNat>, rest: LongRange }

fn main() {
  orders = arrangements.orderings(2_000)  // The total has 5,736 digits.
  reversed = List.filled_by(2_000, at => 1_999 - at)
  shuffle = orders.shuffle_starting_with(1, [orders.rank(reversed)])
  var walk = shuffle.walk(orders.share(1, 4))
  _ = walk.advance()

  listed = shuffle.listed.map(index => LongNat(index))
  text = json.encode(Saved { seed: shuffle.seed, listed, rest: LongRange(walk.rest()) })

  // Later, or elsewhere.
  saved = json.decode<Saved>(text) catch e {
    Log.line("the saved walk is damaged: {e}")
    return
  }

  again = orders.shuffle_starting_with(saved.seed, saved.listed.map(index => index.number))
  var resumed = again.walk(saved.rest.range())
  if resumed.advance() and walk.advance() {
    Console.print("The same next order: {resumed.current == walk.current}")
  }
}
```

```text
The same next order: true
```

## The shuffle's recipe

Which index a position holds depends only on the seed, the total and any list, and no later version
will change it. Listed indexes come first, each where it's first listed, and the others follow in
the seed's usual order, which is given here. The numbers below the total fill a grid, row by row.
Each round reflects every row and then every column, about a point that comes from a hash. It isn't
meant to keep a secret.

This Python is the definition. Its integers have no limit, `//` rounds down, and `%` is never
negative. To go from an index to its position, make the same reflections in the opposite order.

```python
def mix(seed, n):  # Output number n of SplitMix64, counting from 0.
    z = (seed + (n + 1) * 0x9E3779B97F4A7C15) % 2**64
    z = (z ^ (z >> 30)) * 0xBF58476D1CE4E5B9 % 2**64
    z = (z ^ (z >> 27)) * 0x94D049BB133111EB % 2**64
    return z ^ (z >> 31)

def hash(seed, number):  # Mixes in its 64-bit words, from the lowest. The number 0 has none.
    while number > 0:
        seed, number = mix(seed, number % 2**64), number >> 64
    return seed

def noise(seed, words):
    return sum(mix(seed, n) << (64 * n) for n in range(words))

def index_at(seed, total, position):
    key = hash(mix(0, seed), total)
    bits = total.bit_length()
    column_bits = max(bits // 2, bits - 32)
    full_width = 2**column_bits
    full_rows, last_width = divmod(total, full_width)
    row, column = divmod(position, full_width)
    for r in range(4 + 32 // bits):
        width = full_width if row < full_rows else last_width
        column = (noise(mix(mix(key, 2 * r), row), column_bits // 64 + 2) - column) % width
        height = full_rows + 1 if column < last_width else full_rows
        row = (hash(mix(key, 2 * r + 1), column) - row) % height
    return row * full_width + column
```

With seed 0 and a total of 24, the first positions hold the indexes 6, 20, 22, 2, 13 and 23. With
seed 2^64 − 1 and a total of 10^30, position 0 holds 411210655774098483226495030813.

## What each folder holds

The public calls are in arrangements.stet, and proved.stet has the claims that take several calls.

| Folder | What it holds |
|-|-|
| families/ | It ranks and unranks each kind of space, and has a file named for each. |
| counting/ | It has the long arithmetic that the families share, and ranges and their saved forms. |
| stepping/ | It walks from one arrangement to the next. |
| shuffling/ | It makes shuffles, and walks through them. |
| items/ | It converts between arrangements and your own items or groups. |
| rules/ | It has the definitions and lemmas that the claims use, which never run. |
| proofs/ | The prover saves its long searches here. A proofs/ inside another folder has that folder's lemmas. |
| tests/ | It has the tests of the public calls, which `stet test` runs. |
| test/ | It has the slower scripts that `stet test --scripts` adds, and helpers that the tests use too. |
| demo/, bench/ | They have example programs and benchmarks. |
| docs/ | It has the pages that this one links to. |
