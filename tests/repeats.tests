import arrangements
import sim
import tasks
import ../test/helpers/nats { nat }
import ./checks
import ./plain

test "the orderings of two zeros and a one" {
  space = arrangements.orderings_with_repeats([2, 1])
  expect space.total == nat(3)
  expect [0, 1, 2].map(index => space.unrank(nat(index))) == [[0, 0, 1], [0, 1, 0], [1, 0, 0]]
}

test "a count may be 0, and the counts needn't rise" {
  space = arrangements.orderings_with_repeats([3, 0, 2, 2, 1, 0])
  ordering = space.unrank(nat(500))
  expect space.total == nat(1_680) and ordering == [0, 3, 3, 2, 2, 4, 0, 0]
  expect arrangements.members(ordering) == [[0, 6, 7], [], [3, 4], [1, 2], [5]]
}

test "a negative count is refused, and so are counts that add up to too many" {
  sim.allow_panics(1)
  counts: List<Int> = each([2, -1, 1], [2, -1], [1 << 56, 1])
  expect tasks.isolated(
    () => arrangements.orderings_with_repeats(counts).total
  ) fails tasks.StopReport { .. }
}

test "every small space with repeats holds each ordering once, in order" {
  kinds = each(0..=3)
  for counts in plain.all_lists(kinds, 4).filter(counts => counts.sum() <= 6) {
    space = arrangements.orderings_with_repeats(counts)
    checks.expect_exactly(space, counts.sum(), kinds + 1, list => plain.is_ordering(counts, list))
  }
}

test "long orderings with repeats agree with the factorial formula" (picks: [u8; 6], seed: u32) {
  counts = [25] + picks.map(pick => Int(pick % 16))
  space = arrangements.orderings_with_repeats(counts)
  checks.expect_counts(space, seed, start => plain.count_orderings(counts, start))
}

test "long orderings of two kinds agree with the binomial formula" (picks: [u8; 2], seed: u32) {
  (many, few) = (Int(picks[0]), Int(picks[1] % 30))
  counts = each([many, few], [few, many])
  space = arrangements.orderings_with_repeats(counts)
  checks.expect_counts(space, seed, start => {
    [zeros, ones] = plain.tally(start, 2) else panic("two kinds")
    if zeros > counts[0] or ones > counts[1] { return nat(0) }
    plain.binomial(many + few - start.size, min(counts[0] - zeros, counts[1] - ones))
  })
}
