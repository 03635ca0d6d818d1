// Selections of `chosen` of the items 0 to size - 1, each listed in rising order.
//
// Each item in turn is taken or passed over. With m items left, of which r are still to be taken,
// r/m of the selections take the next one, and those come first.
import big { Nat }
import ../counting/steps { Ranker, Step }
import ./sparse_combinations

inline fn step(is_taken: Bool, wanted: Int, left: Int) -> Step {
  if is_taken {
    Step { below: 0, weight: wanted, whole: left }
  } else {
    Step { below: wanted, weight: left - wanted, whole: left }
  }
}

pub fn total(size: Size, chosen: Size) -> Nat {
  if chosen > size { return Nat.zero() }

  // Choosing what to take is the same as choosing what to leave, so count whichever is fewer.
  fewer = min(chosen, size - chosen)
  var ranker = Ranker()
  for wanted in 1..=fewer { ranker.prepend(step(true, wanted, size - fewer + wanted)) }
  ranker.total()
}

pub fn has(size: Size, selection: [Int]) -> Bool {
  var lowest = 0
  for item in selection {
    if not (lowest <= item < size) { return false }
    lowest = item + 1
  }

  true
}

// Going item by item costs a step for each of the `size` items. Going by the gaps costs about
// chosen^2 / 2 cheaper steps, and a few passes for each chosen item. They take the same time here.
fn is_sparse(size: Size, chosen: Size) -> Bool { size / (chosen / 8 + 20) >= chosen }

// Turns a count of the earlier selections into a count of the later ones, or back.
fn mirrored(total: Nat, index: Nat) -> Nat {
  total.checked_sub(index.add(Nat.from_u64(1))) else panic("the index isn't below the total")
}

pub fn rank(size: Size, total: Nat, selection: [Int]) -> Nat {
  if is_sparse(size, selection.size) {
    mirrored(total, sparse_combinations.count_later(size, selection))
  } else {
    dense_rank(size, selection)
  }
}

pub fn unrank(size: Size, chosen: Size, total: Nat, index: Nat) -> List<Int> {
  if is_sparse(size, chosen) {
    sparse_combinations.with_later(size, chosen, mirrored(total, index))
  } else {
    dense_unrank(size, chosen, total, index)
  }
}

fn dense_rank(size: Size, selection: [Int]) -> Nat {
  var ranker = Ranker()
  for at, item in reverse selection {
    wanted = selection.size - at
    ranker.prepend(step(true, wanted, size - item))
    gap_start = if at == 0 { 0 } else { selection[at - 1] + 1 }
    for passed in reverse gap_start..item { ranker.prepend(step(false, wanted, size - passed)) }
  }

  ranker.index()
}

fn dense_unrank(size: Size, chosen: Size, total: Nat, index: Nat) -> List<Int> {
  var selection = List<Int>()
  steps.unrank(total, index, size, (part, left) => {
    wanted = chosen - selection.size
    if part < wanted { selection.push(size - left) }
    step(part < wanted, wanted, left)
  })

  selection
}
