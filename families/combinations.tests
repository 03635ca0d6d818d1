import ../tests/checks

// The package picks one way for each shape, so this is where both are tried on the same ones.
test "going by the gaps agrees with going item by item" (size: u8, pick: u8, seed: u32) {
  chosen = Int(pick) * size / 255
  count = binomial(size, chosen)
  dense = Selections { size, chosen, total: count, method: by_item(size, chosen, count) }
  index = each(Nat.zero(), mirrored(count, Nat.zero()), checks.some_index(count, seed))
  selection = dense.unrank(index)
  expect sparse_combinations.with_later(size, chosen, mirrored(count, index)) == selection
  expect sparse_combinations.count_later(size, selection) == mirrored(count, index)
  expect dense.rank(selection) == index
}
