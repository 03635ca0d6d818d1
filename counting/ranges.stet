// Cuts the indexes below a total into even ranges.
import big { Nat }

// The indexes from `start` up to but not including `end`.
pub data Range { start: Nat, end: Nat } where start.compare(end) <= 0

// Returns how many indexes the range holds.
pub fn Range.size(self) -> Nat {
  claim result.value() == @exact_size()

  @end.checked_sub(@start) else panic("a range ends before it starts")
}

pub spec fn Range.exact_size(self) -> Int { @end.value() - @start.value() }

pub spec fn Range.holds(self, index: Int) -> Bool { @start.value() <= index < @end.value() }

pub spec fn boundary(total: Int, part: Int, parts: Int) -> Int {
  if parts <= 0 { 0 } else { total * part / parts }
}

fn start_of(total: Nat, part: Size, parts: Size) -> Nat {
  require parts >= 1
  claim result.value() == boundary(total.value(), part, parts)

  division = total.mul(Nat.from_u64(u64(part))).div_rem(Nat.from_u64(u64(parts)))
  (division else panic("there are no parts")).quotient
}

pub fn share(total: Nat, part: Size, parts: Size) -> Range {
  require part < parts
  claim result.start.value() == boundary(total.value(), part, parts)
  claim result.end.value() == boundary(total.value(), part + 1, parts)

  Range { start: start_of(total, part, parts), end: start_of(total, part + 1, parts) }
}

// Each range has total / parts indexes, rounded down or up.
pub proof fn share_is_even(total: Int, part: Int, parts: Int) {
  require total >= 0, part >= 0, parts >= 1
  claim 0 <= boundary(total, part + 1, parts) - boundary(total, part, parts) - total / parts <= 1
}

// Ranges that meet end to end leave no gaps.
pub proof fn no_gaps(list: [Range], index: Int) {
  require list.size >= 1
  require every at in 1..list.size { list[at - 1].end.value() == list[at].start.value() }
  claim if list[0].start.value() <= index < list[list.size - 1].end.value() {
    any range in list { range.holds(index) }
  }

  if list.size > 1 { no_gaps(list[..list.size - 1], index) }
}
