// Tries every family on totals with thousands of digits.
//
// The expected numbers come from large_numbers.py. They're kept modulo a prime, to be short.
import arrangements { Range, Space }
import big { Nat }
import ./helpers/nats { last_index, nat }
import ./helpers/saving

const prime = 1_000_000_007
const walk_steps = 1_000
const listed_indexes = 5_000

data Expected { digits: Int, total: Int, arrangement: Int }
data Mismatch { space: Text, what: Text }

fn fingerprint(arrangement: [Int]) -> Int {
  var hash = 0
  for number in arrangement { hash = (hash * 31 + number) % prime }
  hash
}

// Returns what's wrong with the space, if anything.
fn mismatch(space: Space, expected: Expected) -> Str? {
  division = space.total.div_rem(nat(prime)) else panic("the prime is 0")
  if space.total.decimal().size != expected.digits { return "the total's length" }
  if division.remainder != nat(expected.total) { return "the total" }

  start = space.share(3_141, 10_007).start
  if fingerprint(space.unrank(start)) != expected.arrangement { return "the arrangement" }

  last = last_index(space.total)
  for index in [Nat.zero(), start, last] {
    if space.rank(space.unrank(index)) != index { return "a round trip" }
  }

  // Each walk has to end just where unranking says, even the one that runs up to the total.
  steps = nat(walk_steps)
  for first in [Nat.zero(), start, last.checked_sub(steps) else return "a small space"] {
    var walk = space.walk(Range { start: first, end: first.add(steps).add(nat(1)) })
    while walk.advance() {}
    if walk.current != space.unrank(first.add(steps)) { return "a walk" }
  }

  shuffle = space.shuffle(u64.max_value())
  for number in [Nat.zero(), start, last] {
    var walk = shuffle.walk(Range { start: number, end: number.add(nat(1)) })
    if not walk.advance() or shuffle.position_of(walk.current) != number { return "a position" }
    if shuffle.index_at(shuffle.position_of_index(number)) != number { return "a shuffled index" }
  }

  none
}

fn try_space(name: Str, space: Space, digits: Int, total: Int, arrangement: Int) {
  if mismatch(space, Expected { digits, total, arrangement }) is some(what) {
    fail Mismatch { space: name, what }
  }
}

fn plus(number: Nat, more: Int) -> Nat { number.add(nat(more)) }

// Lists every other index of a stretch of the usual order, backward, and walks through what's left.
fn try_long_list(name: Str, space: Space) {
  usual = space.shuffle(1)
  start = space.share(3_141, 10_007).start
  listed = List.filled_by(listed_indexes, at => usual.index_at(plus(start, 2 * at))).reversed()
  shuffle = space.shuffle_starting_with(1, listed + listed)
  for at, index in listed {
    position = nat(at)
    if shuffle.index_at(position) != index or shuffle.position_of_index(index) != position {
      fail Mismatch { space: name, what: "a listed index" }
    }
  }

  left = Range { start: plus(start, listed_indexes), end: plus(start, 2 * listed_indexes) }
  var walk = shuffle.walk(left)
  for at in 0..listed_indexes {
    if not walk.advance()
        or walk.index != usual.index_at(plus(start, 2 * at + 1))
        or shuffle.position_of(walk.current) != walk.position {
      fail Mismatch { space: name, what: "an index between listed ones" }
    }
  }
}

fn try_saving(name: Str, space: Space) {
  if saving.mismatch_on_resuming(space) is some(what) { fail Mismatch { space: name, what } }
}

fn main() {
  try_space("3000 items", arrangements.orderings(3_000), 9_131, 341_406_877, 291_673_230)
  try_space("30000 items", arrangements.orderings(30_000), 121_288, 548_996_970, 174_061_805)

  even_kinds = arrangements.orderings_with_repeats([1_250; 4])
  try_space("4 kinds", even_kinds, 3_005, 243_789_345, 236_315_100)
  uneven_kinds = arrangements.orderings_with_repeats(List.filled_by(100, kind => kind))
  try_space("100 kinds", uneven_kinds, 9_359, 204_232_349, 833_886_434)
  two_kinds = arrangements.orderings_with_repeats([9_000, 1_000])
  try_space("2 kinds", two_kinds, 1_410, 155_349_879, 135_755_352)

  try_space("half", arrangements.selections(10_000, 5_000), 3_009, 2_413_012, 751_276_829)
  try_space("400 in tiles", arrangements.selections(100_000, 400), 1_131, 237_281_735, 910_198_898)
  try_space("400", arrangements.selections(1_000_000_000, 400), 2_732, 843_431_030, 287_624_564)
  try_space("200", arrangements.selections(Size.largest(), 200), 2_997, 455_788_854, 202_230_125)

  sizes = List.filled(150, 5) + List.filled(100, 2) + List.filled(3, 40)
  try_space("253 groups", arrangements.groupings(sizes), 1_872, 367_247_130, 411_927_978)

  try_space("10 groups", arrangements.partitions(3_000, 10, 10), 2_994, 469_338_962, 161_176_640)
  try_space("any groups", arrangements.partitions(1_200, 1, 1_200), 2_391, 89_571_704, 970_678_765)

  try_long_list("1000 items", arrangements.orderings(1_000))
  try_saving("30000 items", arrangements.orderings(30_000))
}
