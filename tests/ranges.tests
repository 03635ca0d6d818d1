import arrangements { Range }
import big { Nat }
import sim
import tasks
import ../test/helpers/nats { nat }
import ./checks { range }
import ./plain

test "ten selections are split among three workers" {
  expect arrangements.selections(5, 2).split(3) == [range(0, 3), range(3, 6), range(6, 10)]
}

test "a space and the range from 0 to its total give the same three parts" {
  space = arrangements.partitions(10, 3, 5)
  thirds = [range(0, 28_653), range(28_653, 57_306), range(57_306, 85_960)]
  expect space.total == nat(85_960)
  expect space.split(3) == thirds and range(0, 85_960).split(3) == thirds
}

test "with more workers than arrangements, some get none" {
  expect arrangements.orderings(2).split(3) == [range(0, 0), range(0, 1), range(1, 2)]
  expect arrangements.selections(1, 2).split(2) == [range(0, 0), range(0, 0)]
}

test "a space splits just as the range from 0 to its total does" (size: u8, extra: u8) {
  space = arrangements.orderings(size)
  whole = Range { start: nat(0), end: space.total }
  parts = 1 + Int(extra)
  expect space.split(parts) == whole.split(parts)
  expect List.filled_by(parts, part => space.share(part, parts)) == whole.split(parts)
}

test "one share of very many needs none of the others" {
  space = arrangements.orderings(100)
  last = space.share(Size.largest() - 1, Size.largest())
  expect last.end == space.total and last.size() == space.total.shr(56)
}

test "any range can be split" {
  expect range(10, 20).split(3) == [range(10, 13), range(13, 16), range(16, 20)]
  expect range(5, 7).split(4) == [range(5, 5), range(5, 6), range(6, 6), range(6, 7)]
  expect range(5, 5).split(2) == [range(5, 5), range(5, 5)]
}

test "a share of a range is counted from its start" {
  start = nat(10).pow(30)
  end = start.add(nat(10))
  expect Range { start, end }.share(2, 3) == Range { start: start.add(nat(6)), end }
}

test "parts meet end to end, and are even" (low: [u64; 3], high: [u64; 3], items: u8, extra: u8) {
  start = each(nat(0), Nat.from_limbs(low))
  whole = Range { start, end: start.add(each(plain.factorial(items), Nat.from_limbs(high))) }
  parts = 1 + Int(extra)
  smallest = plain.quotient(whole.size(), nat(parts))
  var covered = start
  for part, share in whole.split(parts) {
    expect share == whole.share(part, parts) and share.start == covered
    expect share.size() == smallest or share.size() == smallest.add(nat(1))
    covered = share.end
  }

  expect covered == whole.end
}

test "no parts are refused, and so is a part that isn't below their number" {
  sim.allow_panics(3)
  expect tasks.isolated(() => range(10, 20).split(0)) fails tasks.StopReport { .. }
  expect tasks.isolated(() => range(10, 20).share(0, 0)) fails tasks.StopReport { .. }
  expect tasks.isolated(() => range(10, 20).share(3, 3)) fails tasks.StopReport { .. }
}

test "a space refuses those too" {
  sim.allow_panics(2)
  space = arrangements.partitions(10, 3, 5)
  expect tasks.isolated(() => space.split(0)) fails tasks.StopReport { .. }
  expect tasks.isolated(() => space.share(3, 3)) fails tasks.StopReport { .. }
}
