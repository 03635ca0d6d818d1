// Selections of a few items from very many, in a time that doesn't grow with the gaps between them.
//
// Say that an item has `after` items above it, and that `wanted` are still to be taken, counting
// itself. Then C(after, wanted) selections first differ from this one by passing over that item,
// and the sum of those terms is the number of later selections. Each term is kept multiplied by
// wanted!, so that working it out takes only multiplications.
import big { Nat }
import ../counting/words { Factor }

// Returns top * (top - 1) * …, with `count` factors.
fn falling_product(top: Int, count: Int) -> List<u64> {
  if top < count { return [] }
  var product: List<u64> = [1], batch: Factor = 1
  for factor in top - count + 1..=top {
    batch = words.joined(batch, factor) else {
      words.mul_add(edit product, batch, 0)
      factor
    }
  }

  words.mul_add(edit product, batch, 0)
  product
}

fn factorial(count: Int) -> Nat { Nat { limbs: falling_product(count, count) } }

// Returns the number of selections that come after this one.
pub fn count_later(size: Size, selection: [Int]) -> Nat {
  var scaled = List<u64>()
  for at, item in reverse selection {
    wanted = selection.size - at
    words.mul_add(edit scaled, wanted, 0)
    words.add_multiple(edit scaled, falling_product(size - 1 - item, wanted), 1)
  }

  division = Nat { limbs: scaled }.div_rem(factorial(selection.size))
  (division else panic("a factorial is 0")).quotient
}

// Returns the selection that has `later` others after it.
pub fn with_later(size: Size, chosen: Size, later: Nat) -> List<Int> {
  var selection = List<Int>(), scaled = later.mul(factorial(chosen)).limbs
  for wanted in reverse 1..=chosen {
    (after, term) = largest_term(scaled, wanted)
    selection.push(size - 1 - after)
    words.subtract_multiple(edit scaled, term, 1)
    words.scale(edit scaled, 1, wanted)
  }

  selection
}

// Returns the largest `top` whose falling product is at most `limit`, and that product. The limit
// is a multiple of count!.
fn largest_term(limit: [u64], count: Int) -> (Int, List<u64>) {
  if limit.is_empty() { return (count - 1, []) }

  // The factors' mean is about the root. That's only a guess, which the loops make exact.
  var top = max(rough_root(limit, count) + (count - 1) / 2, count)
  var product = falling_product(top, count)
  while words.is_product_less(limit, 1, product, 1) {
    words.scale(edit product, top - count, top)
    top -= 1
  }

  while not words.is_product_less(limit, top + 1 - count, product, top + 1) {
    top += 1
    words.scale(edit product, top, top - count)
  }

  (top, product)
}

fn rough_root(number: [u64], degree: Int) -> Int {
  bits = 64 * (number.size - 1) + number[number.size - 1].bit_width()
  fraction = F64(words.top_bits(number, -bits & 63)) / F64(u64(1) << 63)

  // The whole powers of two are kept out of the logarithm, where they would cost precision.
  exponent = (F64(bits % degree) + fraction.log2()) / F64(degree)
  (exponent.exp2() * F64(1 << (bits / degree))).to_int()
    else panic("a root is above the item count")
}
