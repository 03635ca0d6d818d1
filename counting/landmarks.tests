import ../families/bags { Bag }
import ../families/selections/by_item { Selector }
import ../test/helpers/nats { nat }
import ../tests/checks
import ../tests/plain
import ./choices { Choice }
import ./steps

// Returns true if the end of some block uses many more bits than its guide keeps for it.
fn outruns_guide<C: Chooser>(take chooser: C, marks: Landmarks, arrangement: [Int]) -> Bool {
  for landmark in marks.all {
    planned = 1.25 * F64(landmark.used_bits) / F64(landmark.start - landmark.end)
    var excess = 0.0
    for left in reverse landmark.end + 1..=landmark.start {
      excess = max(excess + (F64(left) / chooser.follow(arrangement).weight).log2() - planned, 0.0)
    }

    if excess > 40.0 { return true }
  }

  false
}

// Tries a random index, and the two where a prefix of its arrangement begins. Only the one that's
// just before that boundary may be too close to call, unless the guide runs out of digits.
fn expect_as_steps<C: Chooser + Copy>(
  start: C,
  choices: Size,
  length: Size,
  total: Nat,
  seed: u32,
) {
  marks = Landmarks {
    ..Landmarks(start, choices, length, total, 1 + Int(seed % 40)),
    max_multipliers: Int.max_value(),
  }

  index = checks.some_index(total, seed)
  var expected = List.filled(length + 1, 0), found = copy expected
  steps.unrank(start, choices, total, index, edit expected)

  var chooser = copy start, first = copy expected
  prefix = Int(seed) % (choices + 1)
  for _ in 0..prefix { _ = chooser.follow(expected[..length]) }
  for _ in prefix..choices { _ = chooser.choose(0, edit first) }
  boundary = steps.rank(start, choices, first[..length])
  before = boundary.checked_sub(nat(1)) else boundary

  for tried in [index, boundary, before] {
    steps.unrank(start, choices, total, tried, edit expected)
    expect marks.rank(start, expected[..length]) == tried
    if marks.unrank(start, tried, edit found) {
      expect found[..length] == expected[..length]
    } else {
      expect tried == before or outruns_guide(start, marks, expected[..length])
    }
  }
}

test "selections agree with going step by step" (size: u16, pick: u8, seed: u32) {
  items = Int(size % 600)
  chosen = Int(pick) * items / 255
  expect_as_steps(Selector(items, chosen), items, chosen, plain.binomial(items, chosen), seed)
}

test "repeats agree with going step by step" (picks: [u8; 11], seed: u32) {
  counts = picks.map(pick => Int(pick % 40))
  total = plain.count_orderings(counts, [])
  expect_as_steps(
    Bag(counts, counts, proof_only(:orderings(counts))),
    counts.sum(),
    counts.sum(),
    total,
    seed,
  )
}

test "groupings agree with going step by step" (pairs: u8, seed: u32) {
  extra = Int(pairs % 40)
  sizes = List.filled(1 + extra, 2) + [20, 20, 20]
  weights = [2 + 2 * extra] + List.filled(extra, 0) + [60, 0, 0]
  total = plain.count_groupings(sizes, [])
  expect_as_steps(
    Bag(sizes, weights, proof_only(:groupings(sizes))),
    sizes.sum(),
    sizes.sum(),
    total,
    seed,
  )
}

test "a path that's far from typical is left to the steps" {
  marks = Landmarks(Selector(600, 300), 600, 300, plain.binomial(600, 300), 4)
  var selection = List.filled_by(301, item => item)
  expect marks.rank(Selector(600, 300), selection[..300]) is none
  expect not marks.unrank(Selector(600, 300), nat(0), edit selection)
}

// This boundary's selection uses all 277 bits in a block where the typical one uses 117.
test "a guide that runs out of digits gives no wrong answer" {
  expect_as_steps(Selector(527, 64), 527, 64, plain.binomial(527, 64), 32)
}

// Chooses as a Selector does, but takes the wrong turn when `slip` items are left, if there is one.
type Careless { selector: Selector, left: Int, slip: Int }

Careless is Chooser {
  fn choose(edit self, part: Int, edit selection: [Int]) -> Choice {
    @left -= 1
    if @left + 1 != @slip { return @selector.choose(part, edit selection) }
    var rehearsal = copy @selector
    is_first = rehearsal.choose(part, edit selection).below == 0.0
    @selector.choose(if is_first { @left } else { 0 }, edit selection)
  }

  fn guess(edit self, _position: F64, _end: Size, edit _selection: [Int], _made: fn(Choice)) {}

  fn follow(edit self, selection: [Int]) -> Choice { @selector.follow(selection) }

  fn factorials(self) -> Factorials { @selector.factorials() }
}

// A wrong turn near the end can leave every later position in range, so only the last check sees
// it.
test "a wrong guess is never returned" (seed: u32) {
  (start, total) = (Selector(200, 100), plain.binomial(200, 100))
  marks = Landmarks { ..Landmarks(start, 200, 100, total, 4), max_multipliers: Int.max_value() }
  for slip in 1..=12 {
    index = checks.some_index(total, Int(seed) + slip)
    var expected = List.filled(101, 0), found = copy expected
    steps.unrank(start, 200, total, index, edit expected)
    if marks.unrank(Careless { selector: start, left: 200, slip }, index, edit found) {
      expect found[..100] == expected[..100]
    }
  }
}

test "the total itself isn't taken for the last index" {
  (start, total) = (Selector(40, 20), plain.binomial(40, 20))
  var selection = List.filled(21, 0)
  expect not Landmarks(start, 40, 20, total, 4).unrank(start, total, edit selection)
}
