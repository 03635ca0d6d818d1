// An index and a count that follow a run of choices by multiplication alone.
import ./choices { Choice }
import ./digits { Halves, lanes, row_at, set_row }

// One choice, or several in a row, as in steps.Step. Each number is at most digits.max_multiplier.
pub data ChoiceBatch { below: F64 = 0.0, weight: F64 = 1.0, whole: F64 = 1.0 }

pub inline fn ChoiceBatch.has_room(self, left: F64) -> Bool {
  @whole * left <= F64(digits.max_multiplier)
}

pub inline fn ChoiceBatch.then(self, choice: Choice, left: F64) -> ChoiceBatch {
  ChoiceBatch {
    below: @below.mul_add(left, @weight * choice.below),
    weight: @weight * choice.weight,
    whole: @whole * left,
  }
}

const room_to_grow = 10 * lanes
const row_scale = 1.0 / digits.base.powi(lanes)

// Only the digits from `low` up to `end` are worked on, and they're loose. Both numbers are below
// fill * base^end, and `fill` is kept low enough that nothing is lost at the top.
pub data Tally {
  index: List<F64> = [],
  count: List<F64> = [],
  low: Size = 0,
  end: Size = 0,
  fill: F64 = 1.0,
}

// Starts again with two zeros, which are to be given values of up to this many bits.
pub fn Tally.reset(edit self, bit_length: Int) {
  @low = 0
  @end = digits.size_for(bit_length)
  @fill = 1.0.ldexp(bit_length - @end * digits.bits)
  digits.reset(edit @index, @end, room_to_grow)
  digits.reset(edit @count, @end, room_to_grow)
}

// Sets the index to index * whole + count * below, and the count to count * weight. Neither may
// outgrow `growth` times their last bound.
pub inline fn Tally.apply(edit self, batch: ChoiceBatch, growth: F64) {
  @fill *= growth
  if @fill > 0.25 { @add_row() }

  edit index = @index[@low..@end]
  edit count = @count[@low..@end]
  var index_carries = [0.0; lanes], count_carries = [0.0; lanes], at: Size = 0
  while at + lanes <= index.size {
    counts = row_at(count, at)
    var sum = Halves.of_product(row_at(index, at), batch.whole)
    sum.add_product(counts, batch.below)
    set_row(edit index, at, sum.carried(edit index_carries))
    set_row(edit count, at, Halves.of_product(counts, batch.weight).carried(edit count_carries))
    at += lanes
  }
}

// Loose digits may have carried something out of the top, even though the number fits. Tightening
// them puts that right, so it has to come before the top moves.
inline fn Tally.add_row(edit self) {
  digits.tighten(edit @index[@low..])
  digits.tighten(edit @count[@low..])
  @index.extend([0.0; lanes])
  @count.extend([0.0; lanes])
  @end += lanes
  @fill *= row_scale
}

// Lowers the bound to the count itself, which the index mustn't be above.
pub inline fn Tally.fit_to_count(edit self) {
  digits.tighten(edit @count)
  used = digits.used(@count)
  @end = (used + 1).round_up(lanes)
  @fill = digits.near(@count, used).ldexp((used - @end) * digits.bits)
  digits.tighten(edit @index)
  @index.grow_to(@end, 0.0)
  @count.grow_to(@end, 0.0)
  @index.truncate(@end)
  @count.truncate(@end)
}

// Returns the lowest place for which the bound is under base^place * base / 4.
pub inline fn Tally.top(self) -> Int {
  (@end * digits.bits + digits.exponent(@fill) + 2) / digits.bits
}
