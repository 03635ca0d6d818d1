import arrangements { members }
import sim
import tasks

test "each group's members are at its number" {
  expect members([1, 1, 0, 0]) == [[2, 3], [0, 1]]
  expect members([0, 0, 1, 1]) == [[0, 1], [2, 3]]
  expect members([1, 0, 1]) == [[1], [0, 2]]

  grouping = [2, 1, 1, 2, 0, 2]
  expect arrangements.groupings([3, 1, 2]).has(grouping)
  expect members(grouping) == [[4], [1, 2], [0, 3, 5]]

  partition = [0, 1, 0, 2, 1]
  expect arrangements.partitions(5, 1, 5).has(partition)
  expect members(partition) == [[0, 2], [1, 4], [3]]
}

test "a number that no item has gets an empty group" {
  expect members([0, 2, 0]) == [[0, 2], [], [1]]
  expect members([]).is_empty()
}

test "a negative group number is refused" {
  sim.allow_panics(1)
  expect tasks.isolated(() => members([0, -1])) fails tasks.StopReport { .. }
}
