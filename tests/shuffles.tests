import arrangements { IndexOutOfRange, NotAnArrangement, Shuffle }
import ../test/helpers/nats { last_index, nat }
import ./checks { range }
import ./plain

const poker_hands = arrangements.selections(52, 5)

fn first_arrangements(shuffle: Shuffle, count: Int) -> List<List<Int>> {
  List.filled_by(count, position => shuffle.arrangement_at(nat(position)))
}

test "a shuffle holds every ordering, and each gives its position back" {
  space = arrangements.orderings(4)
  shuffle = space.shuffle(each(0, 1, u64.max_value()))
  found = first_arrangements(shuffle, 24)
  expect found.sorted() == plain.all_lists(4, 4).filter(list => plain.is_ordering([1; 4], list))
  for position, ordering in found {
    expect shuffle.index_at(nat(position)) == space.rank(ordering)
    expect shuffle.position_of(ordering) == nat(position)
    expect shuffle.position_of_index(space.rank(ordering)) == nat(position)
  }

  for beyond in [nat(24), nat(1).shl(200)] {
    expect shuffle.arrangement_at(beyond) fails IndexOutOfRange {}
    expect shuffle.index_at(beyond) fails IndexOutOfRange {}
    expect shuffle.position_of_index(beyond) fails IndexOutOfRange {}
  }

  expect shuffle.position_of([0, 0, 1, 2]) fails NotAnArrangement {}
}

test "a sample stops at the total" {
  few = arrangements.orderings_with_repeats([2, 1]).shuffle(5)
  expect few.sample(nat(10)) == range(0, 3) and few.sample(nat(2)) == range(0, 2)
  expect first_arrangements(few, 3).sorted() == [[0, 0, 1], [0, 1, 0], [1, 0, 0]]

  impossible = arrangements.selections(2, 3).shuffle(5)
  expect impossible.sample(nat(10)) == range(0, 0)
  expect impossible.arrangement_at(nat(0)) fails IndexOutOfRange {}

  no_items = arrangements.orderings(0).shuffle(5)
  expect no_items.arrangement_at(nat(0)).is_empty() and no_items.position_of([]) == nat(0)
  for shuffle in [few, impossible, no_items] { expect shuffle.sample(nat(0)) == range(0, 0) }

  hands = arrangements.selections(52, 5).shuffle(7)
  expect hands.sample(nat(3_000_000)) == range(0, 2_598_960)
}

test "a space can be a constant, and be shuffled" {
  shuffle = poker_hands.shuffle(7)
  expect shuffle.position_of(shuffle.arrangement_at(nat(1_000))) == nat(1_000)
}

test "spaces with the same total have the same index at each position" {
  pairs = arrangements.selections(6, 2)
  space = each(arrangements.groupings([2, 2, 2]), arrangements.partitions(4, 1, 4))
  expect pairs.total == nat(15) and space.total == nat(15)
  for position in 0..15 {
    expect space.shuffle(9).index_at(nat(position)) == pairs.shuffle(9).index_at(nat(position))
  }
}

test "over many seeds, each ordering comes at each position about as often" {
  space = arrangements.orderings(4)
  var tally = Map<(Int, List<Int>), Int>()
  for seed in 0..24_000 {
    for position, ordering in first_arrangements(space.shuffle(u64(seed)), 24) {
      tally.increment((position, ordering))
    }
  }

  expect tally.size == 24 * 24 and tally.all((_, count) => 800 <= count <= 1_200)
}

test "a sample puts each item in each place about as often, and soon after each other item" {
  shuffle = arrangements.orderings(52).shuffle(u64(each(0..=4)))
  var places = List.filled(52 * 52, 0), neighbors = Set<(Int, Int)>()
  for position in 0..52_000 {
    ordering = shuffle.arrangement_at(nat(position))
    for place, item in ordering {
      places[52 * place + item] += 1
      if position < 2_000 and place > 0 { neighbors.add((ordering[place - 1], item)) }
    }
  }

  expect places.all(count => 800 <= count <= 1_200) and neighbors.size == 2_652
}

test "positions with thousands of digits come back from their arrangements" {
  space = arrangements.orderings(1_000)
  shuffle = space.shuffle(1)
  position = each(nat(0), nat(1), nat(10).pow(2_000), last_index(space.total))
  expect shuffle.position_of(shuffle.arrangement_at(position)) == position
}

fn agreements(a: [Int], b: [Int]) -> Int { List.filled_by(a.size, at => Int(a[at] == b[at])).sum() }

test "long orderings are unrelated to the next position's, and to the next seed's" {
  space = arrangements.orderings(1_000)
  first = first_arrangements(space.shuffle(1), 1_000)
  second = first_arrangements(space.shuffle(2), 1_000)
  indexes = first.map(ordering => space.rank(ordering).to_integer())
  for at in 0..1_000 { expect agreements(first[at], second[at]) <= 15 }
  for at in 0..999 { expect agreements(first[at], first[at + 1]) <= 15 }
  expect Set.of(List.filled_by(999, at => "{indexes[at + 1].sub(indexes[at])}")).size == 999
}
