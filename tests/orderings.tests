import arrangements
import random
import ../test/helpers/nats { last_index, nat }
import ./checks
import ./plain

test "the millionth ordering of the ten digits" {
  expect arrangements.orderings(10).unrank(nat(999_999)) == [2, 7, 8, 3, 9, 1, 5, 4, 6, 0]
}

test "a deck of cards has 52 factorial orderings" {
  total = arrangements.orderings(52).total
  expect "{total}" == "80658175170943878571660636856403766975289505440883277824000000000000"
}

test "every small space of orderings holds each one once, in order" {
  size = each(0..=5)
  ones = List.filled(size, 1)
  space = arrangements.orderings(size)
  checks.expect_exactly(space, size, size + 1, list => plain.is_ordering(ones, list))
}

test "long orderings agree with the factorial formula" (pick: u8, seed: u32) {
  size = 15 + Int(pick % 45)
  checks.expect_counts(arrangements.orderings(size), seed, start => {
    if Set.of(start).size == start.size { plain.factorial(size - start.size) } else { nat(0) }
  })
}

test "the first and last orderings go up and down" {
  size = each(0..=130)
  space = arrangements.orderings(size)
  rising = List.filled_by(size, item => item)
  last = last_index(space.total)
  expect space.unrank(nat(0)) == rising and space.rank(rising) == nat(0)
  expect space.unrank(last) == rising.reversed() and space.rank(rising.reversed()) == last
}

test "an ordering of hundreds has the index that its inversions give" (pick: u16, seed: u32) {
  size = Int(pick % 700)
  var ordering = List.filled_by(size, item => item), rng = random.new(seed), index = nat(0)
  rng.shuffle(edit ordering)
  for at, item in ordering {
    index = index.mul(nat(size - at)).add(nat(ordering[at..].count(later => later < item)))
  }

  space = arrangements.orderings(size)
  expect space.rank(ordering) == index and space.unrank(index) == ordering
}
