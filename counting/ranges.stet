// Cuts a range into even parts. A space is cut as the range from 0 to its total.
import big { Nat, NatDivision }
import ./words

// The indexes or positions from `start` up to but not including `end`.
pub data Range { start: Nat, end: Nat } where start.compare(end) <= 0

// Returns how many numbers the range holds.
pub fn Range.size(self) -> Nat {
  claim result.value() == @exact_size()

  @end.checked_sub(@start) else panic("a range ends before it starts")
}

// Returns one of the ranges of `split(parts)`, counting from 0, without working out the others.
pub fn Range.share(self, part: Size, parts: Size) -> Range {
  require part < parts
  claim never panics except ["deep recursion"]
  claim terminates
  claim result.start.value() == @start.value() + boundary(@exact_size(), part, parts)
  claim result.end.value() == @start.value() + boundary(@exact_size(), part + 1, parts)

  even = @size().div_rem(Nat.from_u64(u64(parts))) else panic("there are no parts")
  Range { start: start_of(@start, even, part, parts), end: start_of(@start, even, part + 1, parts) }
}

// Cuts the range into `parts` ranges, in order. If it has fewer numbers than that, some are empty.
pub fn Range.split(self, parts: Size) -> List<Range> {
  require parts >= 1
  claim result.size == parts
  claim every part, range in result { range == @share(part, parts) }
  claim is_even_split(result, @start.value(), @end.value())

  shares = List.filled_by(parts, part => @share(part, parts))
  prove every later in 0..parts {
    every earlier in 0..later { shares[earlier].end.value() <= shares[later].start.value() }
  } by {
    boundaries_rise(@exact_size(), earlier + 1, later, parts)
  }

  // No part reaches outside the range.
  prove every part, range in shares {
    @start.value() <= range.start.value() and range.end.value() <= @end.value()
  } by {
    boundaries_rise(@exact_size(), part + 1, parts, parts)
  }

  prove every number in @start.value()..@end.value() {
    any range in shares { range.holds(number) }
  } by {
    no_gaps(shares, number)
  }

  prove every part, range in shares { 0 <= range.exact_size() - @exact_size() / parts <= 1 } by {
    share_is_even(@exact_size(), part, parts)
  }

  shares
}

pub spec fn Range.exact_size(self) -> Int { @end.value() - @start.value() }

pub spec fn Range.holds(self, index: Int) -> Bool { @start.value() <= index < @end.value() }

// True if these ranges share out the numbers from `start` up to `end`.
pub spec fn is_even_split(shares: [Range], start: Int, end: Int) -> Bool {
  // Every number is in some part, and no part has anything else.
  are_covered = every number: Int {
    (start <= number < end) == any range in shares { range.holds(number) }
  }

  // No number is in two, since each part ends before any later one starts.
  are_apart = every later in 0..shares.size {
    every earlier in 0..later { shares[earlier].end.value() <= shares[later].start.value() }
  }

  are_even = every a in shares {
    every b in shares { a.exact_size() <= b.exact_size() + 1 }
  }

  are_covered and are_apart and are_even
}

pub spec fn boundary(total: Int, part: Int, parts: Int) -> Int {
  if parts <= 0 { 0 } else { total * part / parts }
}

// `even` is the range's size over `parts`. The earlier parts each have that quotient, and their
// share of the remainder, so one long division serves both ends of a part.
fn start_of(first: Nat, even: NatDivision, part: Size, parts: Size) -> Nat {
  spec size = even.quotient.value() * parts + even.remainder.value()
  proved require part <= parts, even.remainder.value() < parts
  claim result.value() == first.value() + boundary(size, part, parts)

  if part == 0 { return first }
  remainder = even.remainder.to_u64() else panic("a remainder is above its divisor")
  var offset = copy even.quotient.limbs
  words.mul_add(edit offset, part, Int(i128(remainder) * part / parts))
  words.trim(edit offset)

  // A space's range starts at 0, and adding that would cost a pass.
  if first.is_zero() { Nat { limbs: offset } } else { first.add(Nat { limbs: offset }) }
}

// Each range has total / parts indexes, rounded down or up.
proof fn share_is_even(total: Int, part: Int, parts: Int) {
  require total >= 0, part >= 0, parts >= 1
  claim 0 <= boundary(total, part + 1, parts) - boundary(total, part, parts) - total / parts <= 1
}

proof fn boundaries_rise(total: Int, low: Int, high: Int, parts: Int) {
  require total >= 0, 0 <= low <= high <= parts, parts >= 1
  claim 0 <= boundary(total, low, parts) <= boundary(total, high, parts) <= total
}

// Ranges that meet end to end leave no gaps.
proof fn no_gaps(list: [Range], index: Int) {
  require list.size >= 1
  require every at in 1..list.size { list[at - 1].end.value() == list[at].start.value() }
  claim if list[0].start.value() <= index < list[list.size - 1].end.value() {
    any range in list { range.holds(index) }
  }

  if list.size > 1 { no_gaps(list[..list.size - 1], index) }
}
