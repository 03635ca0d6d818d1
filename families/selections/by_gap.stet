// Selections of a few items from very many, in a time that doesn't grow with the gaps between them.
//
// Say that an item has `after` items above it, and that `wanted` are still to be taken, counting
// itself. Then C(after, wanted) selections first differ from this one by passing over that item,
// and the sum of those terms is the number of later selections.
//
// Each term is kept multiplied by wanted!, which makes it a *falling product*, of `wanted` factors
// from `after` down. That's either multiplied out, or made from the term before by multiplying and
// dividing by the few factors in which they differ.
import big { Nat, limbs_value }
import ../../counting/words { Factor }
import ../../rules/binomials
import ../../rules/numbers { binomial }

// A term, multiplied by wanted!.
spec fn scaled_term(after: Int, wanted: Int) -> Int {
  binomial(after, wanted) * numbers.factorial(wanted)
}

proof fn neighboring_terms(after: Int, wanted: Int) {
  require after >= 1
  claim scaled_term(after - 1, wanted) * after == scaled_term(after, wanted) * (after - wanted)
  claim wanted < 1 or scaled_term(after - 1, wanted - 1) * after == scaled_term(after, wanted)

  numbers.binomial_shares(after, wanted)
}

// Returns after * (after - 1) * …, with `wanted` factors.
fn falling_product(after: Int, wanted: Int) -> List<u64> {
  proved require wanted >= 0
  claim limbs_value(result) == scaled_term(after, wanted)

  if after < wanted { return [] }
  var product: List<u64> = [1], batch: Factor = 1
  for factor in after - wanted + 1..after + 1 {
    invariant limbs_value(product) * batch == scaled_term(factor - 1, factor - 1 - (after - wanted))

    proof neighboring_terms(factor, factor - (after - wanted))
    batch = words.joined(batch, factor) else {
      words.mul_add(edit product, batch, 0)
      factor
    }
  }

  words.mul_add(edit product, batch, 0)
  product
}

// A falling product, kept so that the next one can be made from it.
type Term { after: Int = 0, wanted: Int = 0, product: List<u64> = [1] }
  claim @wanted >= 0 and limbs_value(@product) == scaled_term(@after, @wanted)

// Swapping a factor for another costs about as much as multiplying by this many afresh.
const swap_cost = 8

// Below this many factors, setting up a swap costs more than it can save.
const fewest_to_swap = 128

// Returns another falling product. If it has nearly the same factors, this only swaps the others.
inline fn Term.product_near(self, after: Int, wanted: Int) -> List<u64> {
  proved require wanted >= 0
  claim limbs_value(result) == scaled_term(after, wanted)

  if wanted < fewest_to_swap { return falling_product(after, wanted) }
  (high, low) = (max(after, @after), min(after - wanted, @after - @wanted))
  if low < 0 or high - low - wanted > (wanted - fewest_to_swap) / swap_cost {
    return falling_product(after, wanted)
  }

  all = Nat { limbs: copy @product }.mul(factors_around(@after, @wanted, high, low))
  (all.div_rem(factors_around(after, wanted, high, low)) else panic("a factor is 0")).quotient.limbs
}

// Multiplies the numbers above `low` and up to `high` that a falling product doesn't have.
fn factors_around(after: Int, wanted: Int, high: Int, low: Int) -> Nat {
  proved require 0 <= low <= after - wanted <= after <= high
  claim result.value() * scaled_term(after, wanted) == scaled_term(high, high - low)

  proof terms_join(high, high - after, after - low)
  proof terms_join(after, wanted, after - wanted - low)
  above = Nat { limbs: falling_product(high, high - after) }
  above.mul(Nat { limbs: falling_product(after - wanted, after - wanted - low) })
}

proof fn terms_join(after: Int, first: Int, second: Int) {
  require first >= 0, second >= 0, first + second <= after
  claim scaled_term(after, first + second)
    == scaled_term(after, first) * scaled_term(after - first, second)
  decreases first

  if first > 0 {
    terms_join(after - 1, first - 1, second)
    neighboring_terms(after, first)
    neighboring_terms(after, first + second)
  }
}

fn factorial(count: Size) -> Nat {
  claim result.value() == numbers.factorial(count) by { numbers.binomial_is_symmetric(count, 0) }

  Nat { limbs: falling_product(count, count) }
}

// Returns the number of selections that come after this one.
pub fn count_later(size: Size, selection: [Int]) -> Nat {
  spec later = binomials.count_later(size, selection.size, selection)
  claim result.value() == later

  var scaled = List<u64>(), term = Term {}
  for at, item in reverse selection {
    invariant limbs_value(scaled)
      == (later - binomials.count_later(size, selection.size, selection[..at]))
        * numbers.factorial(selection.size - at)

    wanted = selection.size - at
    after = size - 1 - item
    term = Term { after, wanted, product: term.product_near(after, wanted) }
    words.mul_add(edit scaled, wanted, 0)
    words.add_multiple(edit scaled, term.product, 1)
  }

  division = Nat { limbs: scaled }.div_rem(factorial(selection.size))
  (division else panic("a factorial is 0")).quotient
}

// Returns the selection that has `later` others after it.
pub fn with_later(size: Size, chosen: Size, later: Nat) -> List<Int> {
  spec is_valid = later.value() < binomial(size, chosen)
  claim if is_valid { binomials.has_later(size, chosen, result, later.value()) }

  var selection = List<Int>(), scaled = later.mul(factorial(chosen)).limbs, term = Term {}
  spec var rest = later.value()
  for at in 0..chosen {
    invariant selection.size == at and limbs_value(scaled) == rest * numbers.factorial(chosen - at)

    // The items so far are right, and `rest` of the later selections start with them too.
    invariant if is_valid {
      binomials.leads_to(size, chosen, later.value(), selection, rest)
    }

    wanted = chosen - at
    term = largest_term(scaled, wanted, term)
    after = term.after
    proof if is_valid {
      binomials.largest_term_leads(size, chosen, later.value(), selection, rest, after)
    }

    spec rest -= binomial(after, wanted)
    selection.push(size - 1 - after)
    words.subtract_multiple(edit scaled, term.product, 1)
    proof numbers.exact_quotient(limbs_value(scaled), rest * numbers.factorial(wanted - 1), wanted)
    words.scale(edit scaled, 1, wanted)
  }

  selection
}

// Returns the largest falling product of `wanted` factors that's at most `limit`. The limit is a
// multiple of wanted!.
fn largest_term(limit: [u64], wanted: Int, previous: Term) -> Term {
  proved require wanted >= 1
  claim result.wanted == wanted
  claim scaled_term(result.after, wanted)
    <= limbs_value(limit)
    < scaled_term(result.after + 1, wanted)

  if limit.is_empty() { return Term { after: wanted - 1, wanted, product: [] } }

  // The factors' mean is about the root. That's only a guess, which the loops make exact.
  var after = max(rough_root(limit, wanted) + (wanted - 1) / 2, wanted)
  var product = previous.product_near(after, wanted)
  while words.is_product_less(limit, 1, product, 1) {
    invariant after >= wanted and limbs_value(product) == scaled_term(after, wanted)

    proof neighboring_terms(after, wanted)
    proof numbers.exact_quotient(
      limbs_value(product) * (after - wanted),
      scaled_term(after - 1, wanted),
      after,
    )
    words.scale(edit product, after - wanted, after)
    after -= 1
  }

  while not words.is_product_less(limit, after + 1 - wanted, product, after + 1) {
    invariant after >= wanted
      and scaled_term(after, wanted) == limbs_value(product) <= limbs_value(limit)

    after += 1
    proof neighboring_terms(after, wanted)
    proof numbers.exact_quotient(
      limbs_value(product) * after,
      scaled_term(after, wanted),
      after - wanted,
    )
    words.scale(edit product, after, after - wanted)
  }

  proof neighboring_terms(after + 1, wanted)
  Term { after, wanted, product }
}

fn rough_root(number: [u64], degree: Int) -> Int {
  bits = 64 * (number.size - 1) + number[number.size - 1].bit_width()
  fraction = F64(words.top_bits(number, -bits & 63)) / F64(u64(1) << 63)

  // The whole powers of two are kept out of the logarithm, where they would cost precision.
  exponent = (F64(bits % degree) + fraction.log2()) / F64(degree)
  (exponent.exp2() * F64(1 << (bits / degree))).to_int()
    else panic("a root is above the item count")
}
