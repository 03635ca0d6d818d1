// Steps through the arrangements of a range.
import big { Nat, limbs_value }
import ../counting/ranges { Range }
import ../counting/words
import ../rules/shapes { Shape }
import ./bursts { Burst }
import ./successors { Stepper }

// A walk owns all that it needs, so it can be given to another thread.
pub type Walk {
  pub readonly shape: ProofOnly<Shape>,
  stepper: Stepper,
  burst: Burst,
  pub readonly current: List<Int>,  // Read this after `advance` has returned true.
  has_started: Bool = false,
  planned: Int = 0,      // How many more steps to take from the burst.
  unplanned: List<u64>,  // The limbs of the number of arrangements to visit after those.
  end: Nat,
}
  claim words.is_trimmed(@unplanned) and @planned >= 0 and (@has_started or @planned == 0)
  claim @planned + limbs_value(@unplanned) <= @end.value()
  claim if @planned > 0 or @unplanned.size > 0 {
    @stepper.is_at(@shape, @current) and @burst.covers(@shape, @current, @planned)
  }

// How many arrangements are still to be visited.
pub spec fn Walk.left(self) -> Int { @planned + limbs_value(@unplanned) }

// The index at which the range ends.
pub spec fn Walk.end_index(self) -> Int { @end.value() }

// The index of the arrangement that comes next.
pub spec fn Walk.upcoming(self) -> Int { @shape.index_of(@current) + Int(@has_started) }

// `first` is the arrangement at the start of the range.
pub fn over(
  shape: ProofOnly<Shape>,
  range: Range,
  take stepper: Stepper,
  take first: List<Int>,
) -> Walk {
  proved require range.exact_size() == 0 or stepper.is_at(shape, first)
  claim result.shape == shape and result.upcoming() == shape.index_of(old first)
  claim result.left() == range.exact_size() and result.end_index() == range.end.value()

  size = range.size()
  proof words.trimmed_is_positive(size.limbs)
  Walk { shape, stepper, burst: Burst(), current: first, unplanned: size.limbs, end: range.end }
}

// Moves to the range's next arrangement, which on the first call is its first. Returns false, and
// changes nothing, once the range is done.
pub inline fn Walk.advance(edit self) -> Bool {
  // It visits as many arrangements as the range holds.
  claim result == ((old self).left() > 0) and @left() == (old self).left() - Int(result)
  claim @shape == old @shape and @end_index() == (old self).end_index()

  // Each is the very next one in dictionary order.
  claim if result {
    @shape.has(@current)
      and @shape.index_of(@current) == (old self).upcoming()
      and @upcoming() == (old self).upcoming() + 1
  } else {
    identical(self, old self)
  }

  if @planned <= 0 { return @advance_and_plan() }
  @planned -= 1
  @burst.step(edit @current, @shape, proof_only(@planned + 1))
  proof successors.outlasts_burst(@stepper, @shape, old @current, @current)
  true
}

fn Walk.advance_and_plan(edit self) -> Bool {
  proved require @planned == 0
  claim result == ((old self).left() > 0) and @left() == (old self).left() - Int(result)
  claim @shape == old @shape and @end_index() == (old self).end_index()
  claim if result {
    @has_started and @shape.has(@current) and @shape.index_of(@current) == (old self).upcoming()
  } else {
    identical(self, old self)
  }

  low = @unplanned.first() else return false
  if @has_started { @stepper.advance(edit @current, @shape) }
  @has_started = true
  if not @current.is_empty() { @planned = @stepper.plan(@current, edit @burst, @shape) }

  if low > u64(@planned + 1) {
    @unplanned[0] = low - u64(@planned + 1)
  } else {
    if @unplanned.size == 1 { @planned = Int(low) - 1 }
    words.subtract_multiple(edit @unplanned, [1], @planned + 1)
  }

  true
}

// Returns the indexes that haven't been visited yet, which another walk could take over.
pub fn Walk.rest(self) -> Range {
  claim result.end.value() == @end_index() and result.exact_size() == @left()

  left = Nat { limbs: @unplanned }.add(Nat.from_u64(u64(@planned)))
  start = @end.checked_sub(left) else panic("more is left than the range held")
  Range { start, end: @end }
}
