import arrangements
import sim
import tasks
import ../test/helpers/nats { nat }
import ./checks
import ./plain

test "four items make three sets of pairs" {
  space = arrangements.groupings([2, 2])
  expect space.total == nat(3)
  expect [0, 1, 2].map(index => space.unrank(nat(index)))
    == [[0, 0, 1, 1], [0, 1, 0, 1], [0, 1, 1, 0]]

  expect not space.has([1, 1, 0, 0])
}

test "the order that the sizes are given in doesn't matter" {
  space = arrangements.groupings(each([2, 1, 2], [2, 2, 1], [1, 2, 2]))
  expect space.total == nat(15) and space.unrank(nat(0)) == [0, 1, 1, 2, 2]
}

test "groups are numbered from the smallest up" {
  space = arrangements.groupings([3, 2, 2, 1])
  grouping = space.unrank(nat(500))
  expect space.total == nat(840) and grouping == [1, 3, 3, 2, 1, 3, 2, 0]
  expect arrangements.members(grouping) == [[7], [0, 4], [3, 6], [1, 2, 5]]
}

test "an empty group is refused" {
  sim.allow_panics(1)
  expect tasks.isolated(() => arrangements.groupings([2, 0, 2]).total) fails tasks.StopReport { .. }
}

test "every small space of groupings holds each one once, in order" {
  groups = each(0..=4)
  for sizes in plain.all_lists(groups, 5) {
    if sizes.has(0) or not sizes.is_sorted() or sizes.sum() > 6 { continue }
    space = arrangements.groupings(sizes)
    checks.expect_exactly(space, sizes.sum(), groups + 1, list => plain.is_grouping(sizes, list))
  }
}

test "long groupings agree with the factorial formula" (picks: [u8; 10], seed: u32) {
  sizes = picks.map(pick => [5, 1, 2, 8][Int(pick % 4)])
  space = arrangements.groupings(sizes)
  checks.expect_counts(space, seed, start => plain.count_groupings(sizes.sorted(), start))
}
