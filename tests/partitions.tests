import arrangements
import big { Nat }
import ../test/helpers/nats { nat }
import ./checks
import ./plain

test "the partitions of three items" {
  space = arrangements.partitions(3, 1, 3)
  expect List.filled_by(5, index => space.unrank(nat(index)))
    == [[0, 0, 0], [0, 0, 1], [0, 1, 0], [0, 1, 1], [0, 1, 2]]
}

// These are a Bell number and a Stirling number of the second kind.
expect "{arrangements.partitions(26, 1, 26).total}" == "49631246523618756274"
expect arrangements.partitions(10, 4, 4).total == nat(34_105)

test "every small space of partitions holds each one once, in order" {
  size = each(0..=5)
  fewest = each(0..=size + 1)
  most = each(0..=size + 1)
  space = arrangements.partitions(size, fewest, most)
  checks.expect_exactly(space, size, size + 1, list => plain.is_partition(fewest, most, list))
}

test "long partitions agree with a whole table" (extra: u8, bounds: [u8; 2], seed: u32) {
  size = 30 + Int(extra % 20)
  [fewest, most] = bounds.map(bound => 1 + Int(bound) % size).sorted() else panic("two bounds")
  ways = plain.ways_to_finish(size, fewest, most)
  checks.expect_counts(arrangements.partitions(size, fewest, most), seed, start => {
    if plain.is_partition(0, size, start) {
      ways[size - start.size][Set.of(start).size]
    } else {
      nat(0)
    }
  })
}

test "the first partition with some start is unranked, even where its counts round badly" {
  index = try Nat.parse_decimal("101126049877590152302359530240")
  partition = [0, 1, 2, 2, 3, 4] + List.filled(29, 0)
  space = arrangements.partitions(35, 1, 21)
  expect space.rank(partition) == index
  expect space.unrank(index) == partition
}
