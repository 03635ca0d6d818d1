import arrangements { IndexOutOfRange, Range }
import big { Nat }
import ./plain { nat }

test "a walk stops at the end of its range, and stays there" {
  var walk = arrangements.orderings(3).walk(Range { start: nat(1), end: nat(3) })
  expect walk.advance() and walk.current == [0, 2, 1]
  expect walk.rest() == Range { start: nat(2), end: nat(3) }
  expect walk.advance() and walk.current == [1, 0, 2]
  expect not walk.advance() and not walk.advance()
  expect walk.rest() == Range { start: nat(3), end: nat(3) }
}

test "a range that goes past the total is rejected, even if it's empty" {
  range = Range { start: nat(each(0, 6, 7)), end: nat(7) }
  expect arrangements.orderings(3).walk(range) fails IndexOutOfRange {}
}

test "what's left is counted across a word's boundary" {
  space = arrangements.orderings(40)
  end = nat(1).shl(each(64, 128)).add(nat(1))
  var walk = space.walk(Range { start: Nat.zero(), end })
  for index in 0..4 {
    expect walk.rest() == Range { start: nat(index), end }
    expect walk.advance() and walk.current == space.unrank(nat(index))
  }
}
