// Shuffles that start with a list of indexes.
import arrangements { IndexOutOfRange, NotAnArrangement, Shuffle, Space }
import big { Nat }
import parallel
import ../test/helpers/nats { last_index, nat }
import ./checks { range }

fn nats(numbers: [Int]) -> List<Nat> { numbers.map(number => nat(number)) }

fn first_indexes(shuffle: Shuffle, count: Int) -> List<Nat> {
  List.filled_by(count, position => shuffle.index_at(nat(position)))
}

// The list and then the seed's usual order, passing over any index that has already come.
fn plain_order(space: Space, seed: u64, indexes: [Nat], count: Int) -> List<Nat> {
  var order = List<Nat>()
  for index in indexes + first_indexes(space.shuffle(seed), count) { order.push_unique(index) }
  copy order[..count]
}

test "the listed indexes come first, in their order, and the seed's order follows" {
  space = arrangements.orderings(4)
  shuffle = space.shuffle_starting_with(0, nats([11, 16]))
  expect first_indexes(shuffle, 8) == nats([11, 16, 6, 20, 22, 2, 13, 23])
  expect shuffle.arrangement_at(nat(0)) == [1, 3, 2, 0]
  expect shuffle.position_of([2, 3, 0, 1]) == nat(1)
  expect shuffle.position_of_index(nat(22)) == nat(4)
  expect first_indexes(space.shuffle_starting_with(0, nats([16, 11])), 3) == nats([16, 11, 6])
}

test "an empty list changes nothing" {
  shuffle = arrangements.orderings(4).shuffle_starting_with(0, [])
  expect first_indexes(shuffle, 6) == nats([6, 20, 22, 2, 13, 23])
}

test "a list is rejected if an index isn't below the total" {
  space = arrangements.orderings(4)
  expect space.shuffle_starting_with(0, nats([11, 24])) fails IndexOutOfRange {}
  expect space.shuffle_starting_with(0, [nat(1).shl(200), nat(11)]) fails IndexOutOfRange {}

  impossible = arrangements.selections(2, 3)
  expect impossible.shuffle_starting_with(0, nats([0])) fails IndexOutOfRange {}
  empty = impossible.shuffle_starting_with(0, [])
  expect empty.sample(nat(10)) == range(0, 0)
  expect empty.index_at(nat(0)) fails IndexOutOfRange {}
}

test "a listed index doesn't come again in the seed's order" {
  // Without a list, this shuffle begins 6, 20, 22, 2, 13, 23, and ends with 11.
  shuffle = arrangements.orderings(4).shuffle_starting_with(0, nats([22, 6]))
  expect first_indexes(shuffle, 6) == nats([22, 6, 20, 2, 13, 23])
  expect shuffle.index_at(nat(23)) == nat(11) and shuffle.sample(nat(26)) == range(0, 24)
  expect shuffle.index_at(nat(24)) fails IndexOutOfRange {}
  expect shuffle.position_of_index(nat(24)) fails IndexOutOfRange {}
  expect shuffle.walk(range(0, 25)) fails IndexOutOfRange {}
  expect shuffle.position_of([0, 0, 1, 2]) fails NotAnArrangement {}
}

test "an index that's listed twice keeps its first place" {
  shuffle = arrangements.orderings(4).shuffle_starting_with(0, nats([5, 9, 5, 2]))
  expect shuffle.listed == nats([5, 9, 2])
  expect first_indexes(shuffle, 7) == nats([5, 9, 2, 6, 20, 22, 13])

  // So a list can be longer than the total.
  only = arrangements.orderings(1).shuffle_starting_with(0, nats([0, 0, 0]))
  expect only.arrangement_at(nat(0)) == [0] and only.sample(nat(3)) == range(0, 1)
}

test "with any list, each index is at one position" (seed: u64, size: u8, numbers: List<u8>) {
  total = 1 + Int(size % 40)
  space = arrangements.selections(total, 1)
  indexes = numbers.map(number => nat(Int(number) % total))
  shuffle = space.shuffle_starting_with(seed, indexes)
  expect first_indexes(shuffle, total) == plain_order(space, seed, indexes, total)
  for position, index in first_indexes(shuffle, total) {
    expect shuffle.position_of_index(index) == nat(position)
  }
}

test "the order as written and its reverse come first, and count toward a sample" {
  space = arrangements.orderings(52)
  shuffle = space.shuffle_starting_with(2027, [nat(0), last_index(space.total)])
  rising = List.filled_by(52, item => item)
  expect shuffle.arrangement_at(nat(0)) == rising
  expect shuffle.arrangement_at(nat(1)) == rising.reversed()

  index = "36360652896828814449500022959129757787461674851882701498088984298764"
  expect shuffle.index_at(nat(96)).decimal() == index
  expect space.shuffle(2027).index_at(nat(94)).decimal() == index
  expect shuffle.sample(nat(200)) == range(0, 200)
}

test "a walk that stops inside the list is resumed from the seed, the list and its rest" {
  hands = arrangements.selections(52, 5)
  shuffle = hands.shuffle_starting_with(7, nats([1_000_000, 0, 2_598_959]))
  var walk = shuffle.walk(shuffle.sample(nat(1_000)))
  expect walk.advance() and walk.current == [4, 15, 17, 35, 40]
  expect walk.advance() and walk.current == [0, 1, 2, 3, 4]
  expect walk.rest() == range(2, 1_000)

  again = hands.shuffle_starting_with(shuffle.seed, shuffle.listed)
  var resumed = again.walk(walk.rest())
  expect resumed.advance() and resumed.current == [47, 48, 49, 50, 51]
  expect resumed.advance() and resumed.current == [2, 3, 7, 36, 42]
  expect resumed.position == nat(3) and resumed.index == nat(484_137)
  while resumed.advance() {}
  expect resumed.current == [18, 19, 24, 45, 50] and resumed.position == nat(999)
}

test "after thousands of listed indexes, a far position is reached directly" {
  space = arrangements.orderings(1_000)
  shuffle = space.shuffle_starting_with(1, List.filled_by(5_000, at => nat(4_999 - at)))
  expect shuffle.index_at(nat(0)) == nat(4_999) and shuffle.index_at(nat(4_999)) == nat(0)

  far = nat(10).pow(100)
  ordering = shuffle.arrangement_at(far.add(nat(5_000)))
  expect ordering == space.shuffle(1).arrangement_at(far)
  expect shuffle.position_of(ordering) == far.add(nat(5_000))
}

test "several threads share out a sample that starts with last night's failures" {
  space = arrangements.partitions(60, 1, 60)
  failures = List.filled_by(100, at => space.shuffle(3).index_at(nat(at * 37 % 500)))
  shuffle = space.shuffle_starting_with(3, failures)
  visited = parallel.map(shuffle.sample(nat(400)).split(8), share => {
    var walk = shuffle.walk(share), indexes = List<Nat>()
    while walk.advance() { indexes.push(space.rank(walk.current)) }
    indexes
  })

  expect visited.flat_map(indexes => indexes) == plain_order(space, 3, failures, 400)
}

fn nightly(space: Space, seed: u64) -> Shuffle {
  as_written = List.filled_by(space.length, item => item)
  indexes = [as_written, as_written.reversed()].map(order => space.rank(order))
  space.shuffle_starting_with(seed, indexes)
}

test "a shuffle outlives the list that it was made from" {
  expect first_indexes(nightly(arrangements.orderings(4), 0), 3) == nats([0, 23, 6])
}
