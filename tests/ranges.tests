import arrangements { Range }
import big { Nat }
import ./plain { nat }

fn range(start: Int, end: Int) -> Range { Range { start: nat(start), end: nat(end) } }

test "ten selections are split among three workers" {
  expect arrangements.selections(5, 2).split(3) == [range(0, 3), range(3, 6), range(6, 10)]
}

test "with more workers than arrangements, some get none" {
  expect arrangements.orderings(2).split(3) == [range(0, 0), range(0, 1), range(1, 2)]
  expect arrangements.selections(1, 2).split(2) == [range(0, 0), range(0, 0)]
}

test "ranges meet end to end, and differ in size by at most one" (size: u8, extra: u8) {
  space = arrangements.orderings(size)
  parts = 1 + Int(extra)
  smallest = plain.quotient(space.total, nat(parts))
  var covered = Nat.zero()
  for part, share in space.split(parts) {
    expect share == space.share(part, parts) and share.start == covered
    expect share.size() == smallest or share.size() == smallest.add(nat(1))
    covered = share.end
  }

  expect covered == space.total
}

test "one share of very many needs none of the others" {
  space = arrangements.orderings(100)
  last = space.share(Size.largest() - 1, Size.largest())
  expect last.end == space.total and last.size() == space.total.shr(56)
}
