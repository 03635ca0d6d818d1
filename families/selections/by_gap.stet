// Selections of a few items from very many, in a time that doesn't grow with the gaps between them.
//
// Say that an item has `after` items above it, and that `wanted` are still to be taken, counting
// itself. Then C(after, wanted) selections first differ from this one by passing over that item,
// and the sum of those terms is the number of later selections. Each term is kept multiplied by
// wanted!, so that working it out takes only multiplications.
import big { Nat, limbs_value }
import ../../counting/words { Factor }
import ../../rules/binomials
import ../../rules/numbers { binomial }

// A term, multiplied by wanted!.
spec fn scaled_term(after: Int, wanted: Int) -> Int {
  binomial(after, wanted) * numbers.factorial(wanted)
}

proof fn neighboring_terms(after: Int, wanted: Int) {
  require after >= 1
  claim scaled_term(after - 1, wanted) * after == scaled_term(after, wanted) * (after - wanted)
  claim wanted < 1 or scaled_term(after - 1, wanted - 1) * after == scaled_term(after, wanted)

  numbers.binomial_shares(after, wanted)
}

// Returns top * (top - 1) * …, with `count` factors.
fn falling_product(top: Int, count: Int) -> List<u64> {
  proved require count >= 0
  claim limbs_value(result) == scaled_term(top, count)

  if top < count { return [] }
  var product: List<u64> = [1], batch: Factor = 1
  for factor in top - count + 1..top + 1 {
    invariant limbs_value(product) * batch == scaled_term(factor - 1, factor - 1 - (top - count))

    proof neighboring_terms(factor, factor - (top - count))
    batch = words.joined(batch, factor) else {
      words.mul_add(edit product, batch, 0)
      factor
    }
  }

  words.mul_add(edit product, batch, 0)
  product
}

// The falling product of `count` factors from `top` down.
type Term { top: Int = 0, count: Int = 0, product: List<u64> = [1] }
  claim @count >= 0 and limbs_value(@product) == scaled_term(@top, @count)

// Swapping a factor for another costs about as much as multiplying by this many afresh.
const swap_cost = 8

// Below this many factors, setting up a swap costs more than it can save.
const fewest_to_swap = 128

// Returns another falling product. If it has nearly the same factors, this only swaps the others.
inline fn Term.product_near(self, top: Int, count: Int) -> List<u64> {
  proved require count >= 0
  claim limbs_value(result) == scaled_term(top, count)

  if count < fewest_to_swap { return falling_product(top, count) }
  (high, low) = (max(top, @top), min(top - count, @top - @count))
  if low < 0 or high - low - count > (count - fewest_to_swap) / swap_cost {
    return falling_product(top, count)
  }

  all = Nat { limbs: copy @product }.mul(factors_around(@top, @count, high, low))
  (all.div_rem(factors_around(top, count, high, low)) else panic("a factor is 0")).quotient.limbs
}

// Multiplies the numbers above `low` and up to `high` that a falling product doesn't have.
fn factors_around(top: Int, count: Int, high: Int, low: Int) -> Nat {
  proved require 0 <= low <= top - count <= top <= high
  claim result.value() * scaled_term(top, count) == scaled_term(high, high - low)

  proof terms_join(high, high - top, top - low)
  proof terms_join(top, count, top - count - low)
  above = Nat { limbs: falling_product(high, high - top) }
  above.mul(Nat { limbs: falling_product(top - count, top - count - low) })
}

proof fn terms_join(top: Int, first: Int, second: Int) {
  require first >= 0, second >= 0, first + second <= top
  claim scaled_term(top, first + second)
    == scaled_term(top, first) * scaled_term(top - first, second)
  decreases first

  if first > 0 {
    terms_join(top - 1, first - 1, second)
    neighboring_terms(top, first)
    neighboring_terms(top, first + second)
  }
}

fn factorial(count: Size) -> Nat {
  claim result.value() == numbers.factorial(count) by { numbers.binomial_is_symmetric(count, 0) }

  Nat { limbs: falling_product(count, count) }
}

// Returns the number of selections that come after this one.
pub fn count_later(size: Size, selection: [Int]) -> Nat {
  spec later = binomials.count_later(size, selection.size, selection)
  claim result.value() == later

  var scaled = List<u64>(), term = Term {}
  for at, item in reverse selection {
    invariant limbs_value(scaled)
      == (later - binomials.count_later(size, selection.size, selection[..at]))
        * numbers.factorial(selection.size - at)

    wanted = selection.size - at
    after = size - 1 - item
    term = Term { top: after, count: wanted, product: term.product_near(after, wanted) }
    words.mul_add(edit scaled, wanted, 0)
    words.add_multiple(edit scaled, term.product, 1)
  }

  division = Nat { limbs: scaled }.div_rem(factorial(selection.size))
  (division else panic("a factorial is 0")).quotient
}

// Returns the selection that has `later` others after it.
pub fn with_later(size: Size, chosen: Size, later: Nat) -> List<Int> {
  spec is_valid = later.value() < binomial(size, chosen)
  claim if is_valid { binomials.has_later(size, chosen, result, later.value()) }

  var selection = List<Int>(), scaled = later.mul(factorial(chosen)).limbs, term = Term {}
  spec var rest = later.value()
  for at in 0..chosen {
    invariant selection.size == at and limbs_value(scaled) == rest * numbers.factorial(chosen - at)

    // The items so far are right, and `rest` of the later selections start with them too.
    invariant if is_valid {
      binomials.leads_to(size, chosen, later.value(), selection, rest)
    }

    wanted = chosen - at
    term = largest_term(scaled, wanted, term)
    after = term.top
    proof if is_valid {
      binomials.largest_term_leads(size, chosen, later.value(), selection, rest, after)
    }

    spec rest -= binomial(after, wanted)
    selection.push(size - 1 - after)
    words.subtract_multiple(edit scaled, term.product, 1)
    proof numbers.exact_quotient(limbs_value(scaled), rest * numbers.factorial(wanted - 1), wanted)
    words.scale(edit scaled, 1, wanted)
  }

  selection
}

// Returns the largest falling product of `count` factors that's at most `limit`. The limit is a
// multiple of count!.
fn largest_term(limit: [u64], count: Int, previous: Term) -> Term {
  proved require count >= 1
  claim result.count == count
  claim scaled_term(result.top, count) <= limbs_value(limit) < scaled_term(result.top + 1, count)

  if limit.is_empty() { return Term { top: count - 1, count, product: [] } }

  // The factors' mean is about the root. That's only a guess, which the loops make exact.
  var top = max(rough_root(limit, count) + (count - 1) / 2, count)
  var product = previous.product_near(top, count)
  while words.is_product_less(limit, 1, product, 1) {
    invariant top >= count and limbs_value(product) == scaled_term(top, count)

    proof neighboring_terms(top, count)
    proof numbers.exact_quotient(
      limbs_value(product) * (top - count),
      scaled_term(top - 1, count),
      top,
    )
    words.scale(edit product, top - count, top)
    top -= 1
  }

  while not words.is_product_less(limit, top + 1 - count, product, top + 1) {
    invariant top >= count and scaled_term(top, count) == limbs_value(product) <= limbs_value(limit)

    top += 1
    proof neighboring_terms(top, count)
    proof numbers.exact_quotient(limbs_value(product) * top, scaled_term(top, count), top - count)
    words.scale(edit product, top, top - count)
  }

  proof neighboring_terms(top + 1, count)
  Term { top, count, product }
}

fn rough_root(number: [u64], degree: Int) -> Int {
  bits = 64 * (number.size - 1) + number[number.size - 1].bit_width()
  fraction = F64(words.top_bits(number, -bits & 63)) / F64(u64(1) << 63)

  // The whole powers of two are kept out of the logarithm, where they would cost precision.
  exponent = (F64(bits % degree) + fraction.log2()) / F64(degree)
  (exponent.exp2() * F64(1 << (bits / degree))).to_int()
    else panic("a root is above the item count")
}
