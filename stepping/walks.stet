// Steps through the arrangements of a range.
import big { Nat }
import ../counting/ranges { Range }
import ../counting/words
import ../rules/shapes { Shape }
import ./bursts { Burst }
import ./successors { Stepper }

// A walk owns all that it needs, so it can be given to another thread.
pub type Walk {
  pub readonly shape: ProofOnly<Shape>,
  stepper: Stepper,
  burst: Burst,
  pub readonly current: List<Int>,  // Read this after `advance` has returned true.
  has_started: Bool = false,
  planned: Int = 0,      // How many more steps to take from the burst.
  unplanned: List<u64>,  // The limbs of the number of arrangements to visit after those.
  end: Nat,
}

// `first` is the arrangement at the start of the range.
pub fn over(
  shape: ProofOnly<Shape>,
  range: Range,
  take stepper: Stepper,
  take first: List<Int>,
) -> Walk {
  Walk {
    shape,
    stepper,
    burst: Burst(),
    current: first,
    unplanned: range.size().limbs,
    end: range.end,
  }
}

// Moves to the range's next arrangement, which on the first call is its first. Returns false, and
// changes nothing, once the range is done.
pub inline fn Walk.advance(edit self) -> Bool {
  if @planned <= 0 { return @advance_and_plan() }
  @planned -= 1
  @burst.step(edit @current)
  true
}

fn Walk.advance_and_plan(edit self) -> Bool {
  low = @unplanned.first() else return false
  if @has_started { @stepper.advance(edit @current, @shape) }
  @has_started = true
  if not @current.is_empty() { @planned = @stepper.plan(@current, edit @burst) }

  if low > u64(@planned + 1) {
    @unplanned[0] = low - u64(@planned + 1)
  } else {
    if @unplanned.size == 1 { @planned = Int(low) - 1 }
    words.subtract_multiple(edit @unplanned, [1], @planned + 1)
  }

  true
}

// Returns the indexes that haven't been visited yet, which another walk could take over.
pub fn Walk.rest(self) -> Range {
  left = Nat { limbs: @unplanned }.add(Nat.from_u64(u64(@planned)))
  start = @end.checked_sub(left) else panic("more is left than the range held")
  Range { start, end: @end }
}
