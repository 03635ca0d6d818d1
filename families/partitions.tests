import random
import sim
import tasks
import ../test/helpers/nats { nat }
import ../tests/checks
import ../tests/plain

test "dropping levels changes no answer" (extra: u8, bounds: [u8; 2], seed: u32) {
  size = 20 + Int(extra)
  [fewest, most] = bounds.map(bound => 1 + Int(bound) % size).sorted() else panic("two bounds")
  full = PartitionTable(size, fewest, most, default_table_bytes)
  thinned = PartitionTable(size, fewest, most, each(0, 5_000, 15_000))

  index = checks.some_index(full.total, seed)
  partition = full.unrank(index)
  expect thinned.total == full.total
  expect thinned.unrank(index) == partition and thinned.rank(partition) == index
}

test "a table keeps what fits in its bytes, and always its whole levels" {
  whole = PartitionTable(120, 1, 120, 0).levels
  expect whole.size == whole_levels
  expect 10_000
    < PartitionTable(120, 1, 120, 20_000).levels.sum(bytes_in) - whole.sum(bytes_in)
    <= 20_000
  expect PartitionTable(120, 1, 120, default_table_bytes).levels.size >= 120 / lanes
}

// A run of lowest or highest groups puts the index at the very edge of a choice.
type Ending = mixed | lowest | highest

test "partitions that are far from typical agree with a whole table" (
  pick: u8,
  eagerness: u8,
  ending: Ending,
  seed: u32,
) {
  size = 1 + Int(pick % 130)
  var rng = random.new(seed), partition = List<Int>(), index = nat(0), begun = 0
  fewest = some_bound(edit rng, 1, size)
  most = size + fewest - some_bound(edit rng, fewest, size)
  counts = plain.ways_to_finish(size, fewest, most)
  run_start = rng.below(size)
  for item in 0..size {
    per_group = counts[size - 1 - item][begun]
    group = match if item < run_start { Ending.mixed } else { ending } {
      _ if per_group.is_zero() => begun
      :mixed if rng.below(256) >= eagerness => rng.below(max(begun, 1))
      :lowest => 0
      else => min(begun, most - 1)
    }

    partition.push(group)
    index = index.add(per_group.mul(nat(group)))
    begun = max(begun, group + 1)
  }

  counted = PartitionTable(size, fewest, most, default_table_bytes)
  expect counted.rank(partition) == index and counted.unrank(index) == partition
}

// Half the time there's no bound, which is the usual case.
fn some_bound(edit rng: random.Rng, low: Int, high: Int) -> Int {
  if rng.chance(0.5) { low } else { low + rng.below(high + 1 - low) }
}

// Counts that seem too large make the guesses too low, which leaves some of the index over.
test "a guess that's too low is never returned" {
  sim.allow_panics(1)
  var counted = PartitionTable(30, each(1, 3), each(3, 30), default_table_bytes)
  for edit level in counted.levels {
    for edit count in level.rough { count.fraction *= 2.0 }
  }

  index = checks.some_index(counted.total, each(0..5))
  expect tasks.isolated(() => counted.unrank(index)) fails tasks.StopReport { .. }
}
