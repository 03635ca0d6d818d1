import arrangements
import ./checks
import ./plain { nat }

test "the orderings of two zeros and a one" {
  space = arrangements.orderings_with_repeats([2, 1])
  expect space.total == nat(3)
  expect [0, 1, 2].map(index => space.unrank(nat(index))) == [[0, 0, 1], [0, 1, 0], [1, 0, 0]]
}

test "every small space with repeats holds each ordering once, in order" {
  kinds = each(0..=3)
  for counts in plain.all_lists(kinds, 4).filter(counts => counts.sum() <= 6) {
    space = arrangements.orderings_with_repeats(counts)
    checks.expect_exactly(space, counts.sum(), kinds + 1, list => plain.is_ordering(counts, list))
  }
}

test "long orderings with repeats agree with the factorial formula" (picks: [u8; 6], seed: u32) {
  counts = [25] + picks.map(pick => Int(pick % 16))
  space = arrangements.orderings_with_repeats(counts)
  checks.expect_counts(space, seed, start => plain.count_orderings(counts, start))
}
