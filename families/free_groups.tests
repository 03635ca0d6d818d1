import ../tests/checks

test "dropping columns changes no answer" (extra: u8, bounds: [u8; 2], seed: u32) {
  size = 20 + Int(extra % 30)
  [fewest, most] = bounds.map(bound => 1 + Int(bound) % size).sorted() else panic("two bounds")
  whole = Table(size, fewest, most, default_table_bytes)
  thinned = Table(size, fewest, most, each(0, 5_000, 15_000))
  expect whole.columns.all(column => not column.is_empty())

  index = checks.some_index(whole.total(), seed)
  partition = whole.unrank(index)
  expect thinned.total() == whole.total()
  expect thinned.unrank(index) == partition and thinned.rank(partition) == index
}

test "a table keeps what fits in its bytes, and always its first column" {
  expect Table(60, 1, 60, 0).columns.count(column => not column.is_empty()) == 1
  expect 10_000 < Table(60, 1, 60, 20_000).columns.sum(bytes_in) <= 20_000
}
