import arrangements { IndexOutOfRange, Range, Shuffle }
import parallel
import ../test/helpers/nats { nat }
import ./checks { range }

data Stint { visited: List<List<Int>>, rest: Range }

// Walks for at most `steps`, and checks all that can be read at each.
fn work(shuffle: Shuffle, positions: Range, steps: Int = Int.max_value()) -> Stint {
  var walk = shuffle.walk(positions), visited = List<List<Int>>()
  while visited.size < steps and walk.advance() {
    expect walk.position == positions.start.add(nat(visited.size))
    expect walk.index == shuffle.index_at(walk.position)
    expect walk.current == shuffle.space.unrank(walk.index)
    visited.push(walk.current)
  }

  Stint { visited, rest: walk.rest() }
}

test "a shuffled walk can't end above the total" {
  shuffle = arrangements.orderings(4).shuffle(each(0, 1, u64.max_value()))
  expect shuffle.walk(range(20, 25)) fails IndexOutOfRange {}
  expect shuffle.walk(range(25, 25)) fails IndexOutOfRange {}
  expect work(shuffle, range(24, 24)) == Stint { visited: [], rest: range(24, 24) }
  expect work(shuffle, range(20, 24)).visited.size == 4
}

test "a shuffled walk stops at the end of its range, and stays there" {
  shuffle = arrangements.orderings(4).shuffle(0)
  var walk = shuffle.walk(range(1, 3))
  expect walk.rest() == range(1, 3)
  expect walk.advance() and walk.advance() and not walk.advance() and not walk.advance()
  expect walk.position == nat(2) and walk.index == nat(22) and walk.current == [3, 2, 0, 1]
  expect walk.rest() == range(3, 3)
}

test "a worker stops, and two others take over what's left" {
  shuffle = arrangements.selections(52, 5).shuffle(7)
  shares = shuffle.sample(nat(1_000)).split(3)
  expect shares == [range(0, 333), range(333, 666), range(666, 1_000)]
  stopped = work(shuffle, shares[1], steps: 100)
  halves = stopped.rest.split(2)
  expect stopped.rest == range(433, 666) and halves == [range(433, 549), range(549, 666)]

  later = (halves + [shares[2]]).flat_map(share => work(shuffle, share).visited)
  together = work(shuffle, shares[0]).visited + stopped.visited + later
  expect together == work(shuffle, range(0, 1_000)).visited and Set.of(together).size == 1_000
}

test "however work is stopped and split, it visits the same" (seed: u64, turns: List<(u8, u8)>) {
  shuffle = arrangements.orderings(30).shuffle(seed)

  // The positions cross a word's boundary.
  start = nat(1).shl(64).checked_sub(nat(100)) else panic("it's less than 100")
  whole = Range { start, end: start.add(nat(300)) }
  var waiting: List<Range> = [whole], visited = List<List<Int>>()
  for (steps, parts) in turns {
    stint = work(shuffle, waiting[0], steps % 16)
    visited += stint.visited
    waiting = stint.rest.split(1 + parts % 5) + waiting[1..]
  }

  visited += waiting.flat_map(positions => work(shuffle, positions).visited)
  expect visited == work(shuffle, whole).visited
}

test "several threads walk one shuffle at once" {
  shuffle = arrangements.partitions(60, 1, 60).shuffle(3)
  sample = shuffle.sample(nat(4_000))
  stints = parallel.map(sample.split(8), share => work(shuffle, share))
  expect stints.flat_map(stint => stint.visited) == work(shuffle, sample).visited
}
