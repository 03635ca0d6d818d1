// Cuts a range, or all the indexes below a total, into even ranges.
import big { Nat }

// The indexes or positions from `start` up to but not including `end`.
pub data Range { start: Nat, end: Nat } where start.compare(end) <= 0

// Returns how many numbers the range holds.
pub fn Range.size(self) -> Nat {
  claim result.value() == @exact_size()

  @end.checked_sub(@start) else panic("a range ends before it starts")
}

// Returns one of the ranges of `split(parts)`, counting from 0, without working out the others.
pub fn Range.share(self, part: Size, parts: Size) -> Range {
  require part < parts
  claim never panics except ["deep recursion"]
  claim terminates
  claim result.start.value() == @start.value() + boundary(@exact_size(), part, parts)
  claim result.end.value() == @start.value() + boundary(@exact_size(), part + 1, parts)

  offsets = share(@size(), part, parts)
  Range { start: @start.add(offsets.start), end: @start.add(offsets.end) }
}

// Cuts the range into `parts` ranges, in order. If it has fewer numbers than that, some are empty.
pub fn Range.split(self, parts: Size) -> List<Range> {
  require parts >= 1
  claim result.size == parts
  claim every part, range in result { range == @share(part, parts) }

  // Every number is in some part, and no part has anything else.
  claim every number: Int {
    @holds(number) == any range in result { range.holds(number) }
  }

  // No number is in two, since each part ends before any later one starts.
  claim every later in 0..parts {
    every earlier in 0..later { result[earlier].end.value() <= result[later].start.value() }
  }

  claim every a in result {
    every b in result { a.exact_size() <= b.exact_size() + 1 }
  }

  shares = List.filled_by(parts, part => @share(part, parts))
  prove every later in 0..parts {
    every earlier in 0..later { shares[earlier].end.value() <= shares[later].start.value() }
  } by {
    boundaries_rise(@exact_size(), earlier + 1, later, parts)
  }

  prove every part, range in shares {
    @start.value() <= range.start.value() and range.end.value() <= @end.value()
  } by {
    boundaries_rise(@exact_size(), part + 1, parts, parts)
  }

  prove every number in @start.value()..@end.value() {
    any range in shares { range.holds(number) }
  } by {
    no_gaps(shares, number)
  }

  prove every part, range in shares { 0 <= range.exact_size() - @exact_size() / parts <= 1 } by {
    share_is_even(@exact_size(), part, parts)
  }

  shares
}

pub spec fn Range.exact_size(self) -> Int { @end.value() - @start.value() }

pub spec fn Range.holds(self, index: Int) -> Bool { @start.value() <= index < @end.value() }

pub spec fn boundary(total: Int, part: Int, parts: Int) -> Int {
  if parts <= 0 { 0 } else { total * part / parts }
}

fn start_of(total: Nat, part: Size, parts: Size) -> Nat {
  require parts >= 1
  claim result.value() == boundary(total.value(), part, parts)

  division = total.mul(Nat.from_u64(u64(part))).div_rem(Nat.from_u64(u64(parts)))
  (division else panic("there are no parts")).quotient
}

pub fn share(total: Nat, part: Size, parts: Size) -> Range {
  require part < parts
  claim result.start.value() == boundary(total.value(), part, parts)
  claim result.end.value() == boundary(total.value(), part + 1, parts)

  Range { start: start_of(total, part, parts), end: start_of(total, part + 1, parts) }
}

// Each range has total / parts indexes, rounded down or up.
pub proof fn share_is_even(total: Int, part: Int, parts: Int) {
  require total >= 0, part >= 0, parts >= 1
  claim 0 <= boundary(total, part + 1, parts) - boundary(total, part, parts) - total / parts <= 1
}

proof fn boundaries_rise(total: Int, low: Int, high: Int, parts: Int) {
  require total >= 0, 0 <= low <= high <= parts, parts >= 1
  claim 0 <= boundary(total, low, parts) <= boundary(total, high, parts) <= total
}

// Ranges that meet end to end leave no gaps.
pub proof fn no_gaps(list: [Range], index: Int) {
  require list.size >= 1
  require every at in 1..list.size { list[at - 1].end.value() == list[at].start.value() }
  claim if list[0].start.value() <= index < list[list.size - 1].end.value() {
    any range in list { range.holds(index) }
  }

  if list.size > 1 { no_gaps(list[..list.size - 1], index) }
}
