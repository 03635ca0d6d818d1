import arrangements { IndexOutOfRange, NotAnArrangement, Space }
import ../test/helpers/nats { nat }
import ./checks

fn expect_empty(space: Space) {
  expect space.total == nat(0) and not space.has([0])
  expect space.unrank(nat(0)) fails IndexOutOfRange {}
  expect space.rank([0]) fails NotAnArrangement {}
  expect space.shuffle(1).arrangement_at(nat(0)) fails IndexOutOfRange {}
  var walk = space.walk(checks.range(0, 0))
  expect not walk.advance()
}

// Each way in which a shape can't be met.
type Unmet = more_chosen_than_items | more_groups_than_items | fewest_above_most | no_groups

// Any work for each item or group would never end at the larger sizes.
test "a shape that can't be met is made at once, whatever its size" (picks: [Size; 3]) {
  [low, middle, high] = picks.sorted() else panic("three picks")
  if low == high { return }
  space = match each(Unmet.all) {
    :more_chosen_than_items => arrangements.selections(low, high)
    :more_groups_than_items => arrangements.partitions(low, high, each(0, middle, Size.largest()))
    :fewest_above_most => arrangements.partitions(each(middle, Size.largest()), high, low)
    :no_groups => arrangements.partitions(high, 0, 0)
  }

  expect_empty(space)
}

test "choosing far more items than there are is answered at once" {
  expect_empty(arrangements.selections(each(0, 1, 3), each(1 << 40, Size.largest())))
}

test "many items in at least more groups than at most are answered at once" {
  size = each(100_000, 1_000_000)
  expect_empty(arrangements.partitions(size, size / 2 + 1, size / 2))
}

test "a shape that can't be met still has a length, and can be split and normalize a list" {
  space = arrangements.partitions(5, 4, 3)
  expect space.length == 5 and space.total == nat(0)
  expect space.rank(each([0, 1, 2, 3, 0], [0, 1, 2, 0, 0])) fails NotAnArrangement {}
  expect space.split(2) == [checks.range(0, 0), checks.range(0, 0)]
  expect space.normalize([7, 7, 3, 9, 3]) == [0, 0, 1, 2, 1]
}
