import arrangements
import ./checks
import ./plain { nat }

test "the selections of two items from four" {
  space = arrangements.selections(4, 2)
  expect List.filled_by(6, index => space.unrank(nat(index)))
    == [[0, 1], [0, 2], [0, 3], [1, 2], [1, 3], [2, 3]]
}

expect arrangements.selections(49, 6).total == nat(13_983_816)

test "every small space of selections holds each one once, in order" {
  size = each(0..=6)
  chosen = each(0..=5)
  space = arrangements.selections(size, chosen)
  checks.expect_exactly(space, chosen, size + 1, list => plain.is_selection(size, list))
}

test "long selections agree with the binomial formula" (extra: u8, pick: u8, seed: u32) {
  size = 100 + Int(extra % 100)
  chosen = Int(pick) * size / 255
  space = arrangements.selections(size, chosen)
  checks.expect_counts(space, seed, start => plain.count_selections(size, chosen, start))
}
