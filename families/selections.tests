import random
import ../tests/checks

fn item_by_item(size: Size, chosen: Size) -> Selections {
  total = binomial(size, chosen)
  Selections { size, chosen, total, method: :by_item(item_paths(size, chosen, total)) }
}

// The package picks one way for each shape, so this is where both are tried on the same ones.
test "going by the gaps agrees with going item by item" (size: u8, pick: u8, seed: u32) {
  chosen = Int(pick) * size / 255
  count = binomial(size, chosen)
  dense = item_by_item(size, chosen)
  index = each(Nat.zero(), mirrored(count, Nat.zero()), checks.some_index(count, seed))
  selection = dense.unrank(index)
  expect by_gap.with_later(size, chosen, mirrored(count, index)) == selection
  expect by_gap.count_later(size, selection) == mirrored(count, index)
  expect dense.rank(selection) == index
}

// With this many items, a term is worked out from the one before if the gap between them is short.
test "items that are close together agree with going item by item" (pick: u8, seed: u32) {
  var rng = random.new(seed), selection: List<Int> = [rng.below(20)]
  while selection.size < 130 + Int(pick) {
    gap = if rng.chance(0.7) { 0 } else { rng.below(40) }
    selection.push(selection[selection.size - 1] + 1 + gap)
  }

  size = selection[selection.size - 1] + each(1, 2, 500)
  count = binomial(size, selection.size)
  dense = item_by_item(size, selection.size)
  later = mirrored(count, dense.rank(selection))
  expect by_gap.count_later(size, selection) == later
  expect by_gap.with_later(size, selection.size, later) == selection
}

test "going by what's left out agrees with going item by item" (size: u8, pick: u8, seed: u32) {
  chosen = Int(pick) * size / 255
  count = binomial(size, chosen)
  dense = item_by_item(size, chosen)
  opposite = Selections { size, chosen, total: count, method: :by_left_out }
  index = each(Nat.zero(), mirrored(count, Nat.zero()), checks.some_index(count, seed))
  selection = dense.unrank(index)
  expect opposite.unrank(index) == selection and opposite.rank(selection) == index
}
