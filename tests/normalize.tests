import arrangements
import random
import ./checks

expect arrangements.selections(9, 3).normalize([7, 0, 4]) == [0, 4, 7]
expect arrangements.groupings([2, 2, 1]).normalize([9, -4, 9, -4, 70]) == [1, 2, 1, 2, 0]
expect arrangements.partitions(5, 1, 5).normalize([9, -4, 9, -4, 70]) == [0, 1, 0, 1, 2]
expect arrangements.orderings(3).normalize([2, 0, 1]) == [2, 0, 1]
expect arrangements.orderings_with_repeats([1, 2]).normalize([1, 0, 1]) == [1, 0, 1]

test "a list that's no arrangement in any form is still rejected" {
  selections = arrangements.selections(9, 2)
  expect not selections.has(selections.normalize([4, 4]))
  groupings = arrangements.groupings([2, 2])
  expect not groupings.has(groupings.normalize([5, 5, 5, 6]))
}

test "swapping groups' names never makes a new arrangement" (seed: u32) {
  space = if seed % 2 == 0 {
    arrangements.groupings([3, 1, 3, 2, 3, 1])
  } else {
    arrangements.partitions(13, 1, 13)
  }

  arrangement = space.unrank(checks.some_index(space.total, seed))
  var names = List.filled_by(13, group => 10 * group - 30), rng = random.new(seed)
  rng.shuffle(edit names)
  expect space.normalize(arrangement.map(group => names[group])) == arrangement
}
