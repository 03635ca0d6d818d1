// Times a test campaign on ten spaces. Each is made, split into ranges and walked, and then random
// indexes are unranked and ranked back.
//
//     campaign [ROUNDS [WORD]]
//
// WORD picks the spaces whose names have it. Checksums go to the output, and times to the log.
import arrangements { Space }
import big { Nat }
import random { Rng }

const parts = 1_000
const walk_steps = 10_000

// Reads the last number of each arrangement and one other. Reading them all would time this loop
// and not the package.
fn walk_ranges(space: Space) -> Int {
  var checksum = 0
  for range in space.split(parts) {
    var walk = space.walk(range), steps = 0, at = 0
    while steps < walk_steps and walk.advance() {
      at = if at == 0 { space.length - 1 } else { at - 1 }
      checksum = checksum *% 3 +% walk.current[at] +% walk.current[space.length - 1]
      steps += 1
    }
  }

  checksum
}

fn random_index(total: Nat, edit rng: Rng) -> Nat {
  loop {
    var limbs = List.filled_by(total.limbs.size, _ => rng.next())
    limbs[limbs.size - 1] >>= -total.bit_length() & 63
    index = Nat.from_limbs(limbs)
    if index.compare(total) < 0 { return index }
  }
}

fn round_trips(space: Space, count: Int) -> Int {
  var rng = random.new(count), checksum = 0
  for trip in 0..count {
    index = random_index(space.total, edit rng)
    arrangement = space.unrank(index)
    if space.rank(arrangement) != index { panic("an index didn't come back") }
    checksum = checksum *% 3 +% arrangement[trip % arrangement.size]
  }

  checksum
}

fn run(word: Str, name: Str, trips: Int, make: fn() -> Space) {
  if not name.contains(word) { return }
  started = Clock.monotonic()
  space = make()
  made = Clock.monotonic()
  walk_checksum = walk_ranges(space)
  walked = Clock.monotonic()
  trip_checksum = round_trips(space, trips)
  ended = Clock.monotonic()
  Console.print("{name}: {walk_checksum} {trip_checksum}")
  Log.line("{name}: make {made - started}, walks {walked - made}, round trips {ended - walked}")
}

fn main() {
  args = Env.args()
  rounds = if args.get(0) is some(arg) { arg.to_int() else panic("ROUNDS is a number") } else { 1 }
  word: Text = if args.get(1) is some(arg) { "{arg}" } else { "" }
  for _ in 0..rounds {
    run(word, "2000 tests", 1_000, () => arrangements.orderings(2_000))
    run(word, "8 threads", 1_000, () => arrangements.orderings_with_repeats([500; 8]))
    run(word, "2 failures", 1_000, () => arrangements.orderings_with_repeats([1_998, 2]))
    run(word, "5000 of 10000", 1_000, () => arrangements.selections(10_000, 5_000))
    run(word, "400 of 100000", 1_000, () => arrangements.selections(100_000, 400))
    run(word, "groups of 5", 1_000, () => arrangements.groupings([5; 400]))
    run(word, "16 groups", 1_000, () => arrangements.partitions(3_000, 16, 16))
    run(word, "any groups", 1_000, () => arrangements.partitions(1_000, 1, 1_000))
    run(word, "52 cards", 200_000, () => arrangements.orderings(52))
    run(word, "5 of 52", 200_000, () => arrangements.selections(52, 5))
  }
}
