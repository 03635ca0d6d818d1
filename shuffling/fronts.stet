// Moves some positions of a seed's usual order to the front, and closes the gaps that they leave.
//
// One that isn't moved ends up later by one for each moved one that used to come after it. The gaps
// are kept sorted, so a binary search counts those, in either direction.
import big { Nat }
import ../rules/listing
import ../rules/lists
import ../rules/shapes

pub type Front {
  moved: List<Nat>,  // The usual position that each of the first positions holds.
  gaps: List<Gap>,   // One for each of those, in the usual order.
}
  claim @gaps.size == @moved.size and every gap in @gaps { gap.moved_to < @moved.size }
  claim shapes.is_rising(@sorted()) and is_permutation(@sorted(), @exact())
  claim every at, gap in @gaps { gap.closed_at.value() == @sorted()[at] + @gaps.size - at }

pub spec fn Front.exact(self) -> [Int] { values(@moved) }

spec fn Front.sorted(self) -> [Int] { usual_positions(@gaps, @exact()) }

spec fn usual_positions(gaps: [Gap], moved: [Int]) -> [Int] {
  gaps.map(gap => moved.get(gap.moved_to) else 0)
}

pub spec fn values(numbers: [Nat]) -> [Int] { numbers.map(number => number.value()) }

type Gap {
  moved_to: Size,
  closed_at: Nat,  // The positions from here on hold what usually comes after the gap.
}

pub fn Front.new(take moved: List<Nat>) -> Front {
  proved require values(moved).all_distinct(usual => usual)
  claim result.exact() == values(old moved)

  var order = List.filled_by(moved.size, at => at)
  order.sort_with((a, b) => moved[a].compare(moved[b]) < 0)
  gaps = List.filled_by(order.size, at => Gap {
    moved_to: order[at],
    closed_at: moved[order[at]].add(Nat.from_u64(u64(order.size - at))),
  })

  spec exact = values(moved)
  spec sorted = usual_positions(gaps, exact)
  prove is_permutation(order, range_list(0, moved.size))
  prove sorted == order.map(at => exact.get(at) else 0)
  prove exact == range_list(0, moved.size).map(at => exact.get(at) else 0)
  prove is_permutation(sorted, exact)
  prove shapes.is_rising(sorted)
  Front { moved, gaps }
}

// Returns the usual position of what a position now holds.
pub fn Front.usual_at(self, position: Nat) -> Nat {
  claim result.value() == listing.usual_at(@exact(), position.value())

  if position.to_u64() is some(at) and at < u64(@moved.size) { return @moved[Int(at)] }
  proof lists.rises_throughout(@sorted())
  passed = @gaps.partition_point(gap => gap.closed_at.compare(position) <= 0)
  spec usual = position.value() - (@gaps.size - passed)
  proof listing.sorted_counts(@exact(), @sorted(), passed, usual)
  proof listing.unmoved_comes_back(@exact(), usual)
  position.checked_sub(@gaps_after(passed)) else panic("the position is in the front")
}

// Returns the position that now holds what's usually at this one.
pub fn Front.position_of(self, usual: Nat) -> Nat {
  claim result.value() == listing.position_of(@exact(), usual.value())

  proof lists.rises_throughout(@sorted())
  prove @sorted().all_distinct(other => other)
  passed = @gaps.partition_point(gap => @moved[gap.moved_to].compare(usual) < 0)
  if @gaps.get(passed) is some(gap) and @moved[gap.moved_to].compare(usual) == 0 {
    return Nat.from_u64(u64(gap.moved_to))
  }

  proof listing.sorted_counts(@exact(), @sorted(), passed, usual.value())
  usual.add(@gaps_after(passed))
}

fn Front.gaps_after(self, passed: Size) -> Nat { Nat.from_u64(u64(@gaps.size - passed)) }
