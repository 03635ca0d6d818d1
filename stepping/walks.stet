// Steps through the arrangements of a range.
import big { Nat }
import ../counting/ranges { Range }
import ./successors { Stepper }

// A walk owns all that it needs, so it can be given to another thread.
pub type Walk {
  stepper: Stepper,
  pub readonly current: List<Int>,  // Read this after `advance` has returned true.
  has_started: Bool,
  left: List<u64>,  // The limbs of the number of arrangements that are still to be visited.
  end: Nat,
}

// `first` is the arrangement at the start of the range.
pub fn over(range: Range, take stepper: Stepper, take first: List<Int>) -> Walk {
  Walk { stepper, current: first, has_started: false, left: range.size().limbs, end: range.end }
}

// Moves to the range's next arrangement, which on the first call is its first. Returns false, and
// changes nothing, once the range is done.
pub inline fn Walk.advance(edit self) -> Bool {
  if @left.is_empty() { return false }
  count_down(edit @left)
  if @has_started { @stepper.advance(edit @current) }
  @has_started = true
  true
}

// Returns the indexes that haven't been visited yet, which another walk could take over.
pub fn Walk.rest(self) -> Range {
  start = @end.checked_sub(Nat { limbs: @left }) else panic("more is left than the range held")
  Range { start, end: @end }
}

inline fn count_down(edit limbs: List<u64>) {
  var at = 0
  while limbs[at] == 0 {
    limbs[at] = u64.max_value()
    at += 1
  }

  limbs[at] -= 1
  if limbs[limbs.size - 1] == 0 { limbs.pop() }
}
