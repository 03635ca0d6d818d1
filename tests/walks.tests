import arrangements { IndexOutOfRange, Range, Space }
import big { Nat }
import ../test/helpers/nats { nat }
import ./checks

test "a walk stops at the end of its range, and stays there" {
  var walk = arrangements.orderings(3).walk(Range { start: nat(1), end: nat(3) })
  expect walk.advance() and walk.current == [0, 2, 1]
  expect walk.rest() == Range { start: nat(2), end: nat(3) }
  expect walk.advance() and walk.current == [1, 0, 2]
  expect not walk.advance() and not walk.advance()
  expect walk.rest() == Range { start: nat(3), end: nat(3) }
}

test "a range that goes past the total is rejected, even if it's empty" {
  range = Range { start: nat(each(0, 6, 7)), end: nat(7) }
  expect arrangements.orderings(3).walk(range) fails IndexOutOfRange {}
}

test "what's left is counted across a word's boundary" {
  space = arrangements.orderings(40)
  end = nat(1).shl(each(64, 128)).add(nat(1))
  var walk = space.walk(Range { start: Nat.zero(), end })
  for index in 0..4 {
    expect walk.rest() == Range { start: nat(index), end }
    expect walk.advance() and walk.current == space.unrank(nat(index))
  }
}

// Between them, these have each kind of burst, and tails that allow none.
fn space_to_walk(pick: u8) -> Space {
  match pick % 12 {
    0 => arrangements.orderings(9)
    1 => arrangements.orderings_with_repeats([4, 3, 0, 5, 2])
    2 => arrangements.orderings_with_repeats([30, 2])
    3 => arrangements.orderings_with_repeats([2, 30])
    4 => arrangements.orderings_with_repeats([2, 25, 1, 1])
    5 => arrangements.selections(30, 15)
    6 => arrangements.selections(19, 5)
    7 => arrangements.selections(40, 3)
    8 => arrangements.groupings([5, 5, 5])
    9 => arrangements.groupings([1, 1, 2, 2, 2, 3, 4])
    10 => arrangements.partitions(12, 7, 8)
    else => arrangements.partitions(12, 1, 12)
  }
}

test "a long walk visits what unranking gives, wherever it starts and ends" (seed: u32, steps: u8) {
  space = space_to_walk(u8(each(0..12)))
  var index = checks.some_index(try space.total.checked_sub(nat(steps)), seed)
  end = index.add(nat(steps))
  var walk = space.walk(Range { start: index, end })
  while index != end {
    expect walk.advance() and walk.current == space.unrank(index)
    index = index.add(nat(1))
    expect walk.rest() == Range { start: index, end }
  }

  expect not walk.advance()
}
