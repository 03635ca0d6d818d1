// Moving some positions to the front leaves each at exactly one, and the others in their order.
part of listing

pub proof fn is_one_to_one(moved: [Int], total: Int, number: Int) {
  require are_positions(moved, total), 0 <= number < total
  claim 0 <= usual_at(moved, number) < total
  claim 0 <= position_of(moved, number) < total
  claim position_of(moved, usual_at(moved, number)) == number
  claim usual_at(moved, position_of(moved, number)) == number

  if number >= moved.size { finds_unmoved(moved, 0, number - moved.size) }
  if not moved.has(number) {
    overtaking_falls(moved, number, total - 1)
    unmoved_comes_back(moved, number)
  }
}

pub proof fn unmoved_comes_back(moved: [Int], usual: Int) {
  require moved.all_distinct(other => other), every other in moved { other >= 0 }
  require usual >= 0, not moved.has(usual)
  claim position_of(moved, usual) >= moved.size
  claim usual_at(moved, position_of(moved, usual)) == usual

  position = position_of(moved, usual)
  unmoved_keep_their_order(moved, -1, usual)
  finds_unmoved(moved, 0, position - moved.size)
  found = usual_at(moved, position)
  if found < usual { unmoved_keep_their_order(moved, found, usual) }
  if usual < found { unmoved_keep_their_order(moved, usual, found) }
}

pub proof fn unmoved_keep_their_order(moved: [Int], low: Int, high: Int) {
  require moved.all_distinct(usual => usual), low < high, not moved.has(low), not moved.has(high)
  claim position_of(moved, low) < position_of(moved, high)

  overtaking_falls(moved, low, high - 1)
}

pub proof fn nothing_moved(number: Int) {
  require number >= 0
  claim usual_at([], number) == number and position_of([], number) == number

  finds_unmoved([], 0, number)
}

proof fn finds_unmoved(moved: [Int], start: Int, skip: Int) {
  require moved.all_distinct(usual => usual), skip >= 0

  spec found = unmoved(moved, start, skip)
  claim found >= start and not moved.has(found)
  claim found + overtaking(moved, found) == start + overtaking(moved, start - 1) + skip

  decreases skip + overtaking(moved, start - 1)

  if moved.has(start) {
    finds_unmoved(moved, start + 1, skip)
  } else if skip > 0 {
    finds_unmoved(moved, start + 1, skip - 1)
  }
}

proof fn overtaking_falls(moved: [Int], low: Int, high: Int) {
  require moved.all_distinct(usual => usual), low <= high
  claim overtaking(moved, low) - overtaking(moved, high) <= high - low
  decreases high - low

  if low < high {
    overtaking_falls(moved, low, high - 1)
    overtaking_step(moved, high)
  }
}

proof fn overtaking_step(moved: [Int], usual: Int) {
  require moved.all_distinct(other => other)
  claim overtaking(moved, usual - 1) == overtaking(moved, usual) + Int(moved.has(usual))

  if moved.size > 0 { overtaking_step(moved[..moved.size - 1], usual) }
}

// A search of the sorted positions says whether one is moved, and how many overtake it.
pub proof fn sorted_counts(moved: [Int], sorted: [Int], passed: Int, usual: Int) {
  require is_permutation(sorted, moved), is_rising(sorted), 0 <= passed <= sorted.size
  require passed == 0 or sorted[passed - 1] < usual
  require passed == sorted.size or usual < sorted[passed]
  claim not moved.has(usual) and overtaking(moved, usual) == sorted.size - passed

  prove every other in sorted[..passed] { other < usual }
  prove every other in sorted[passed..] { other > usual }  // Just these overtake it.
  prove overtaking(sorted, usual) == sorted.size - passed
}
