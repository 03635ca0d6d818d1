// Times each family on spaces whose totals have thousands of digits, on two small ones, and on
// some that are slow to walk.
import arrangements { Range, Shuffle, Space }
import big { Nat }
import extra/timing

const walk_steps = 1_000_000
const listed_indexes = 5_000

fn microseconds(report: timing.Report, name: Str) -> F64 {
  (report.get(name) else panic("{name} wasn't timed")).median() / 1000.0
}

fn nanoseconds_per_step(space: Space, start: Nat) -> F64 {
  var walk = space.walk(Range { start, end: start.add(Nat.from_u64(walk_steps)) })
  started = Clock.monotonic()
  while walk.advance() {}
  elapsed = Clock.monotonic() - started

  // Using the last arrangement keeps the steps from being optimized away.
  if not space.has(walk.current) { panic("the walk left its space") }
  F64(elapsed.micros()) * 1000.0 / F64(walk_steps)
}

// The walk starts halfway, where it has a list's gaps on both sides.
fn microseconds_per_shuffled_step(shuffle: Shuffle) -> F64 {
  space = shuffle.space
  var walk = shuffle.walk(space.share(1, 2)), steps = 0
  started = Clock.monotonic()
  while Clock.monotonic() - started < 200ms {
    // A short step takes little longer than reading the clock, so it's read once for several.
    for _ in 0..16 { steps += Int(walk.advance()) }
  }

  elapsed = Clock.monotonic() - started
  if not space.has(walk.current) { panic("the walk left its space") }
  F64(elapsed.micros()) / F64(steps)
}

fn print_row(name: Str, cells: [Text]) {
  Console.print(name.pad_end(32) + cells.map(cell => cell.pad_start(11)).join(""))
}

fn measure(name: Str, make: fn() -> Space) {
  started = Clock.monotonic()
  space = make()
  setup = Clock.monotonic() - started

  // A large prime number of parts gives indexes with no pattern in their choices.
  indexes = List.filled_by(16, at => space.share(61_803 * (at + 1), 1_000_003).start)
  index_inputs = timing.inputs(indexes)
  arrangement_inputs = timing.inputs(indexes.map(index => space.unrank(index)))
  report = timing.run(timing.Options { time_per_case: 200ms, rounds: 10 }, (edit bench) => {
    bench.time("rank", arrangement_inputs, arrangement => space.rank(arrangement))
    bench.time("unrank", index_inputs, index => space.unrank(index))
  })

  listed = List.filled_by(listed_indexes, at => space.share(at, listed_indexes).start)
  print_row(name, [
    "{space.total.decimal().size}",
    "{setup.micros()}",
    microseconds(report, "rank").to_fixed(1),
    microseconds(report, "unrank").to_fixed(1),
    nanoseconds_per_step(space, indexes[0]).to_fixed(1),
    microseconds_per_shuffled_step(space.shuffle(1)).to_fixed(1),
    microseconds_per_shuffled_step(space.shuffle_starting_with(1, listed)).to_fixed(1),
  ])
}

fn main() {
  print_row("", [
    "digits", "setup us", "rank us", "unrank us", "step ns", "shuffle us", "listed us",
  ])
  for size in [52, 1_000, 3_000, 30_000] {
    measure("orderings of {size}", () => arrangements.orderings(size))
  }

  measure("4 kinds, 1250 of each", () => arrangements.orderings_with_repeats([1_250; 4]))
  measure("256 kinds, 8 of each", () => arrangements.orderings_with_repeats([8; 256]))
  for (size, chosen) in [(49, 6), (10_000, 5_000), (100_000, 1_000), (1_000_000_000, 400)] {
    measure("{chosen} of {size}", () => arrangements.selections(size, chosen))
  }

  measure("300 groups of 5", () => arrangements.groupings([5; 300]))
  measure("3000 items in 10 groups", () => arrangements.partitions(3_000, 10, 10))
  for size in [1_000, 2_000] {
    measure("{size} items in any groups", () => arrangements.partitions(size, 1, size))
  }

  // In these, a walk's step has to go back a long way to find a number that it can raise.
  measure("9997 of 10000", () => arrangements.selections(10_000, 9_997))
  measure("groups of 3 and 5000", () => arrangements.groupings([3, 5_000]))
  measure("1000 items in 998 groups", () => arrangements.partitions(1_000, 998, 998))
  measure("3 and 5000 of two kinds", () => arrangements.orderings_with_repeats([3, 5_000]))
  measure("1, 1, 1 and 5000 of four kinds", () => arrangements.orderings_with_repeats([
    1, 1, 1, 5_000,
  ]))
}
