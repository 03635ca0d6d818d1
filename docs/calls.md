# All the calls

[README.md](../README.md) shows how to make a space.

## Spaces

| Call | What it does |
|-|-|
| `space.total`, `space.length` | How many arrangements there are, and how many numbers each has. |
| `space.unrank(index)` | Returns the arrangement, or fails with `IndexOutOfRange`. |
| `space.rank(list)` | Returns the index, or fails with `NotAnArrangement`. `space.has(list)` just asks. |
| `space.split(parts)` | Returns even `Range`s, each from `start` up to but not including `end`. |
| `space.share(part, parts)` | Returns one of those, counting from 0, without making the others. |
| `range.split(parts)`, `range.share(part, parts)` | The same for any range. Part p of n starts at `start + size × p / n`, rounded down. |
| `space.walk(range)` | Starts a `Walk`, or fails with `IndexOutOfRange`. Call `advance()`, and while it's true read `current`. `rest()` is the range that's left. |
| `space.normalize(list)` | Sorts a selection, or renumbers groups, into the form that `rank` accepts. |
| `members(list)` | Lists the items of group g at place g, in rising order, for each g from 0 to the largest in the list. A number that no item has gets an empty group. |
| `Kinds<T>.of(items)` | Numbers your own items, with equal ones alike. It has `counts`, `numbers(items)` and `items(numbers)`. 0.0 and -0.0 are one kind, and using their `bits()` keeps them apart. |

To read an index from text, use `Nat.parse_decimal(text, max_digits)`. Its default is 5,000 digits.
To keep an index or a range in JSON, see "Saving a walk as JSON" in README.md.

## Shuffles

In dictionary order, a walk through a huge space only sees near copies of its first arrangement.
`space.shuffle(seed)`, for any `u64`, holds every arrangement once in a well mixed order, at the
**positions** 0 to `total - 1`. An **index** still means the place in dictionary order.

```stet
import big { Nat }
import local/arrangements

fn main() {
  orders = arrangements.orderings(52)
  shuffle = orders.shuffle(2027)

  // Worker 1 of 4 tries its share of a sample of 200, which is the positions 50 to 99.
  var walk = shuffle.walk(shuffle.sample(Nat.from_u64(200)).share(1, 4))
  while walk.advance() {
    if suite_fails(walk.current) {
      Console.print("Position {walk.position} fails. Its index is {walk.index}.")

      // Anyone can reproduce it from the index, without the seed.
      Console.print("Fails again: {suite_fails(orders.unrank(walk.index))}")
    }
  }
}

// Test 7 fails if it runs directly after test 31.
fn suite_fails(order: [Int]) -> Bool {
  any at in 1..order.size { order[at - 1] == 31 and order[at] == 7 }
}
```

```text
Position 94 fails. Its index is 36360652896828814449500022959129757787461674851882701498088984298764.
Fails again: true
```

demo/sample.stet runs all four workers in parallel.

| Call | What it does |
|-|-|
| `shuffle.arrangement_at(position)`, `shuffle.index_at(position)` | Returns what a position holds, or fails with `IndexOutOfRange`. |
| `shuffle.position_of(list)` | Returns the list's position, or fails with `NotAnArrangement`. |
| `shuffle.position_of_index(index)` | Returns the index's position, or fails with `IndexOutOfRange`. |
| `shuffle.sample(n)` | Returns the `Range` of the first `n` positions, or of all if there are fewer. So a larger sample goes on from a smaller one. |
| `shuffle.walk(range)` | Starts a `ShuffledWalk` through a range of positions, or fails with `IndexOutOfRange`. Call `advance()`, and while it's true read `current`, `position` and `index`. `rest()` is the range that's left. |
| `shuffle.space`, `shuffle.seed`, `shuffle.listed` | What it was made from. `listed` has the indexes that come first, if any. |

Several threads can use one shuffle at once, each with its own walk. A shuffle borrows its space,
and a shuffled walk borrows its shuffle, so no tables are copied. To resume later or elsewhere, keep
the seed, any list and the walk's `rest()`. A `Range` doesn't know whether it holds positions or
indexes, so give that to a shuffle with the same seed and list.

## Trying chosen arrangements first

`space.shuffle_starting_with(seed, indexes)` makes a shuffle whose first positions hold those
indexes, in the order given. It fails with `IndexOutOfRange` if one isn't below the total. All the
calls above work on it, and the listed arrangements count toward a sample.

```stet
import big { Nat }
import local/arrangements

fn main() {
  orders = arrangements.orderings(4)

  // An order that failed last night, the order as written, and its reverse.
  first = [orders.rank([1, 3, 2, 0]), orders.rank([0, 1, 2, 3]), orders.rank([3, 2, 1, 0])]
  shuffle = orders.shuffle_starting_with(0, first)
  var walk = shuffle.walk(shuffle.sample(Nat.from_u64(9)))
  for _ in 0..2 {
    if walk.advance() { Console.print("{walk.index}") }
  }

  // The seed, the list and what's left are enough to carry on, later or elsewhere.
  again = orders.shuffle_starting_with(shuffle.seed, shuffle.listed)
  var resumed = again.walk(walk.rest())
  while resumed.advance() { Console.print("{resumed.index}") }
}
```

```text
11
0
23
6
20
22
2
13
10
```

It still holds every arrangement exactly once:
- After the list, the seed's usual order follows from its beginning, **passing over the listed
  indexes.** Above, 23 would usually come between 13 and 10.
- **An index that's listed twice keeps only its first place,** so 5, 9, 5, 2 is the same as 5, 9, 2.
  `shuffle.listed` has each once, and its size is the number of positions that the list takes.

**To resume such a walk, keep the seed, the whole list in its order, and `rest()`,** as well as the
space's shape. The list is needed even once the walk is past it, since it shifts the later
positions. With another list, the same range can miss some arrangements and repeat others, so save
new failures for the next run. An index alone still reproduces its arrangement.

## Saved walks

README.md shows how to save a walk with `LongNat` and `LongRange`. A plain `Nat` of more than 5,000
digits is written with no complaint, and then reading it fails with "must be a whole number, 0 or
more". Orderings pass that length at 1,776 items.

- A walk in dictionary order only needs the `LongRange` of its `rest()`.
- The long types are written just as a `Nat` and a `Range` are. So to read a record that you saved
  with those, even one that was too long, change its fields' types.
- `json.decode` fails with a `json.Error` if the text is cut short, a number has something that's no
  digit, or a range ends before it starts. It can't tell if one digit was changed to another.
- The time to read a number grows faster than its digits, so limit the size of text from outside.

## What's refused

These are a caller's mistakes, so they panic: a negative size or count, counts that add up to more
than 2^56, an empty group in `groupings`, no parts, a `part` that isn't below `parts`, a range that
ends before it starts, a negative number for `members`, an item for `Kinds.of` that is or holds a
NaN, and a number that `Kinds.items` doesn't know.
