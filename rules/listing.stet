// What a list does to a seed's usual order, in exact numbers. These definitions follow README.md,
// and never run. `moved` has the usual position of each listed index, in the list's order.
import big { Nat }
import ./shapes { is_rising }

part proofs/listing

// Each index, where it's first listed.
pub spec fn without_repeats(indexes: [Nat]) -> [Nat] {
  claim every index: Nat { result.has(index) == indexes.has(index) }
  claim result.all_distinct(index => index)
  claim if indexes.all_distinct(index => index) { result == indexes }

  last = indexes.last() else return []
  earlier = without_repeats(indexes[..indexes.size - 1])
  if earlier.has(last) { earlier } else { earlier + [last] }
}

// True if these are different positions of a shuffle with this total.
pub spec fn are_positions(moved: [Int], total: Int) -> Bool {
  moved.all_distinct(usual => usual) and every usual in moved { 0 <= usual < total }
}

// The moved ones come first, and then the usual order from its beginning, without them.
pub spec fn usual_at(moved: [Int], position: Int) -> Int {
  if 0 <= position < moved.size {
    moved[position]
  } else {
    unmoved(moved, 0, position - moved.size)
  }
}

// Goes along the usual order from `start`, and returns the one that's after `skip` unmoved ones.
pub spec fn unmoved(moved: [Int], start: Int, skip: Int) -> Int {
  decreases max(skip, 0) + moved.count(usual => usual >= start)

  if moved.has(start) { return unmoved(moved, start + 1, skip) }
  if skip <= 0 { start } else { unmoved(moved, start + 1, skip - 1) }
}

// One that isn't moved is later by one for each moved one that used to come after it.
pub spec fn position_of(moved: [Int], usual: Int) -> Int {
  moved.find(usual) else (usual + overtaking(moved, usual))
}

pub spec fn overtaking(moved: [Int], usual: Int) -> Int { moved.count(other => other > usual) }
