// Lemmas about a tree that's just its root.
part of weights

spec fn has_sums(node: Node, weights: [Int]) -> Bool {
  every child in 0..fan {
    0 <= sum_below(weights, child) <= max_exact and node[child] == F64(sum_below(weights, child))
  }
}

pub proof fn sums_are_bounded(weights: [Int]) {
  require are_few(weights)
  claim every kind in 0..=fan { 0 <= sum_below(weights, kind) <= max_exact }
  claim every weight in weights { weight <= max_exact }
  claim sum_below(weights, weights.size) == weights.sum()
}

proof fn sums_rise(weights: [Int], low: Int, high: Int) {
  require are_few(weights), low <= high
  claim sum_below(weights, low) <= sum_below(weights, high)
  decreases high - low

  if low < high { sums_rise(weights, low, high - 1) }
}

proof fn sum_after_change(weights: [Int], kind: Int, amount: Int, end: Int) {
  require 0 <= kind < weights.size
  claim sum_below(changed(weights, kind, amount), end)
    == sum_below(weights, end) + if kind < end { amount } else { 0 }
  decreases max(end, 0)

  if end > 0 { sum_after_change(weights, kind, amount, end - 1) }
}

proof fn leaf_changes(before: [F64], after: [F64], weights: [Int], kind: Int) {
  require are_few(weights),
    are_floats(before, weights),
    0 <= kind < weights.size,
    weights[kind] >= 1
  require identical(after, before.with_item_at(kind, before[kind] - 1.0))
  claim are_few(changed(weights, kind, -1)) and are_floats(after, changed(weights, kind, -1))

  floats.are_exact(before[kind], 1.0, weights[kind], 1)
}

spec fn is_added(before: Node, after: Node, child: Int, amount: F64) -> Bool {
  every other in 0..fan {
    identical(after[other], (if other > child { 1.0 } else { 0.0 }) * amount + before[other])
  }
}

proof fn adds_or_not(factor: F64, amount: F64, sum: F64, whole_amount: Int, whole_sum: Int) {
  require identical(factor, 0.0) or identical(factor, 1.0),
    amount == F64(whole_amount),
    sum == F64(whole_sum)
  require whole_amount.abs() <= max_exact, whole_sum.abs() <= max_exact
  claim factor * amount + sum
    == F64(if identical(factor, 1.0) { whole_amount + whole_sum } else { whole_sum })

  if identical(factor, 1.0) {
    floats.are_exact(factor * amount, sum, whole_amount, whole_sum)
  }
}

proof fn sums_change(
  before: Node,
  after: Node,
  weights: [Int],
  kind: Int,
  amount: F64,
  whole: Int,
) {
  require has_sums(before, weights), is_added(before, after, kind, amount), 0 <= kind < weights.size
  require whole.abs() <= max_exact, amount == F64(whole), are_few(changed(weights, kind, whole))
  claim has_sums(after, changed(weights, kind, whole))

  sums_are_bounded(changed(weights, kind, whole))
  prove every child in 0..fan {
    after[child] == F64(sum_below(changed(weights, kind, whole), child))
  } by {
    sum_after_change(weights, kind, whole, child)
    adds_or_not(
      if child > kind { 1.0 } else { 0.0 },
      amount,
      before[child],
      whole,
      sum_below(weights, child),
    )
  }
}

spec fn is_drawn(before: Node, after: Node, position: F64, unit: F64) -> Bool {
  every child in 0..fan {
    identical(
      after[child],
      if before[child] * unit <= position { before[child] } else { before[child] - 1.0 },
    )
  }
}

proof fn draw_changes_sums(
  before: Node,
  after: Node,
  weights: [Int],
  kind: Int,
  position: F64,
  unit: F64,
  part: Int,
) {
  require are_few(weights),
    has_sums(before, weights),
    is_drawn(before, after, position, unit),
    covers(weights, kind, part)
  require identical(unit, 1.0), 0 <= part <= max_exact, position == F64(part)
  claim has_sums(after, changed(weights, kind, -1))

  prove every child in 0..fan {
    after[child] == F64(sum_below(changed(weights, kind, -1), child))
  } by {
    sum_after_change(weights, kind, -1, child)
    if child <= kind {} else { sums_rise(weights, kind + 1, child) }

    floats.times_one(before[child], unit, sum_below(weights, child))
    floats.are_exact(before[child], 1.0, sum_below(weights, child), 1)
  }
}
