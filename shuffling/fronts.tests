import ../test/helpers/nats { nat }

// Expects the moved ones and then the rest, of `size` numbers that begin at `start`.
fn expect_moved(moved: [Int], start: Nat, size: Int) {
  front = Front(moved.map(offset => start.add(nat(offset))))
  for at, offset in moved {
    expect front.usual_at(nat(at)) == start.add(nat(offset))
    expect front.position_of(start.add(nat(offset))) == nat(at)
  }

  rest = List.filled_by(size, offset => offset).filter(offset => not moved.has(offset))
  for at, offset in rest {
    position = start.add(nat(moved.size + at))
    expect front.usual_at(position) == start.add(nat(offset))
    expect front.position_of(start.add(nat(offset))) == position
  }
}

fn expect_every_front(moved: [Int], size: Int) {
  max_depth 8

  expect_moved(moved, Nat.zero(), size)
  for next in 0..size {
    if not moved.has(next) { expect_every_front(moved + [next], size) }
  }
}

test "whichever of six positions are moved, in whatever order, the rest follow" {
  expect_every_front([], 6)
}

test "gaps close across a word's boundary, and among long numbers" (offsets: List<u8>) {
  start = try nat(1).shl(each(7, 64, 6_400)).checked_sub(nat(20))
  expect_moved(Set.of(offsets.map(offset => Int(offset % 40))).keys(), start, 45)
}
