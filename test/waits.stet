// Two ways to ask for the same thing should take about as long as each other.
import arrangements { Space }
import big { Nat }
import random { Rng }
import ./helpers/nats { last_index }
import ./helpers/timing

// This leaves room for caches and a busy machine.
const max_slowdown = 3.0
const drawn_shapes = 12

data Mismatch { what: Text }

fn expect_as_quick<E>(what: Str, work: fn() fails E, yardstick: fn() fails E) {
  timing.expect_within(what, max_slowdown, work, yardstick)
}

fn expect_digits(number: Nat, digits: Int, start: Str, end: Str) {
  text = number.decimal()
  if not (text.size == digits and text.starts_with(start) and text.ends_with(end)) {
    fail Mismatch { what: "the number that begins {start}" }
  }
}

fn round_trip(space: Space, index: Nat) {
  if space.rank(space.unrank(index)) != index { fail Mismatch { what: "a round trip" } }
}

fn try_all_but_a_thousand() {
  selections = arrangements.selections(10_000_000, 9_999_000)
  spread = List.filled_by(9_999_000, at => at + at / 9_999 + 1)  // All but 0, 10,000 and so on.
  index = selections.rank(spread)
  expect_digits(index, 4_433, "236392993353", "105422990727")
  if selections.unrank(index) != spread
      or selections.unrank(Nat.zero()) != List.filled_by(9_999_000, at => at)
      or selections.unrank(last_index(selections.total))
        != List.filled_by(9_999_000, at => at + 1_000) {
    fail Mismatch { what: "a selection of all but 1000" }
  }

  marks = arrangements.orderings_with_repeats([9_999_000, 1_000])
  expect_as_quick(
    "all but 1000",
    () => round_trip(selections, index),
    () => round_trip(marks, index),
  )
}

// A selection is also an ordering, with a 0 for each item that's taken and a 1 for each other. The
// two have the same index, and that space only works on the few that are left out.
fn try_all_but_a_few(edit rng: Rng) {
  size = 100_000 + rng.below(2_000_000)
  few = 10 + rng.below(size / 2_000)
  name = "all but {few} of {size}"
  selections = arrangements.selections(size, size - few)
  marks = arrangements.orderings_with_repeats([size - few, few])
  for index in [marks.share(rng.below(10_007), 10_007).start, Nat.zero(), last_index(marks.total)] {
    var ordering = List.filled(size, 1)
    for item in selections.unrank(index) { ordering[item] = 0 }
    if ordering != marks.unrank(index) { fail Mismatch { what: name } }
    expect_as_quick(name, () => round_trip(selections, index), () => round_trip(marks, index))
  }
}

fn try_a_large_count_anywhere() {
  last: List<Int> = [50, 50, 100_000_000]
  for counts in [[100_000_000, 50, 50], [50, 100_000_000, 50]] {
    expect_as_quick("{counts}", () => expect_672_digits(counts), () => expect_672_digits(last))
  }
}

fn expect_672_digits(counts: [Int]) {
  total = arrangements.orderings_with_repeats(counts).total
  expect_digits(total, 672, "108111573158", "452924997256")
}

// Whatever their order, counts give the same total as quickly as they do when they rise.
fn try_any_order(edit rng: Rng, lowest: Int, make: pure fn([Int]) -> Space) {
  var counts = List.filled_by(2 + rng.below(20), _ => lowest + rng.below(1 << rng.below(8)))
  counts.push(500_000 + rng.below(2_000_000))
  rising = counts.sorted()
  total = make(rising).total
  rng.shuffle(edit counts)
  for order in [counts, rising.reversed()] {
    name = "the counts {order}"
    expect_as_quick(
      name,
      () => expect_total(name, make(order), total),
      () => expect_total(name, make(rising), total),
    )
  }
}

fn expect_total(name: Str, space: Space, total: Nat) {
  if space.total != total { fail Mismatch { what: name } }
}

fn main() {
  var rng = random.new(0)
  for _ in 0..drawn_shapes {
    try_all_but_a_few(edit rng)
    try_any_order(edit rng, 0, counts => arrangements.orderings_with_repeats(counts))
    try_any_order(edit rng, 1, sizes => arrangements.groupings(sizes))
  }

  try_all_but_a_thousand()
  try_a_large_count_anywhere()
}
