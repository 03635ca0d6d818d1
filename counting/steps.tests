import ./factorials { Factorials }

test "part_of agrees with big" (a: List<u64>, b: List<u64>, whole: Factor) {
  offset = Nat.from_limbs(a)
  count = offset.add(Nat.from_limbs(b)).add(Nat.from_u64(1))
  expected = try offset.mul(Nat.from_u64(u64(whole))).div_rem(count)
  part = part_of(offset.low_limbs(count.limbs.size), count.limbs, whole)
  expect Nat.from_u64(u64(part)) == expected.quotient
}

test "part_of is exact on a boundary, and just below it" (unit: List<u64>, part: Factor) {
  one = Nat.from_u64(1)
  size = Nat.from_limbs(unit).add(one).shl(64)
  whole = each(part, words.max_word)
  count = size.mul(Nat.from_u64(u64(whole)))
  start = size.mul(Nat.from_u64(u64(part - 1)))
  end = try start.add(size).checked_sub(one)
  expect part_of(each(start, end).low_limbs(count.limbs.size), count.limbs, whole) == part - 1
}

// With a weight of 1 at each step, the choices are the index's digits in the factorial base.
type Figures { at: Int = 0 }

Figures is Chooser {
  fn factorials(self) -> Factorials { Factorials() }

  fn choose(edit self, part: Int, edit figures: [Int]) -> Choice {
    figures[@at] = part
    @follow(figures)
  }

  fn guess(edit self, _position: F64, _end: Size, edit _figures: [Int], _made: fn(Choice)) {}

  fn follow(edit self, figures: [Int]) -> Choice {
    @at += 1
    Choice { below: F64(figures[@at - 1]), weight: 1.0 }
  }
}

test "digits in the factorial base go there and back" (seeds: [u8; 60]) {
  length = seeds.size
  digits = List.filled_by(length, at => Int(seeds[at]) % (length - at))
  var expected = Nat.zero(), total = Nat.from_u64(1), ranker = Ranker()
  for at, digit in reverse digits {
    expected = expected.add(total.mul(Nat.from_u64(u64(digit))))
    total = total.mul(Nat.from_u64(u64(length - at)))
    ranker.prepend(Step { below: digit, weight: 1, whole: length - at })
  }

  expect ranker.index() == expected and ranker.total() == total

  var found = List.filled(length, 0)
  unrank(Figures {}, length, total, expected, edit found)
  expect found == digits and rank(Figures {}, length, digits) == expected
}
