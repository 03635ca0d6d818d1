// Converts between a long number and its *figures*, the highest first, where each place has its own
// radix.
//
// As many places as fit in a word are a *batch*, and each pass over the long number serves a whole
// *block* of batches.
import big { Nat, limbs_value }
import ./digits { Padded }
import ./words { Factor }

part proofs/radix

const batches_in_block = 20

// Up to this many limbs, plain division is quicker than setting up a fraction.
const short_limbs = 6

// `whole` is the product of the radixes from place `start` up to `end`.
data Batch { start: Size, end: Size, whole: Factor }

// `whole` is the product of the batches' wholes, in digits, and is below 2^bits.
data Block { batches: List<Batch>, whole: List<F64>, bits: Int }

// Place p has the radix `first - p * fall`. `reciprocal` is base^(2 * size) / total.
pub type Radix {
  first: Size,
  fall: Fall,
  blocks: List<Block>,
  size: Size,
  reciprocal: List<F64>,
  pub readonly total: Nat,
}

pub type Fall = Int where 0 <= it <= 1

// A fraction keeps this many more bits than its figures need. Each block's rounding uses up far
// less than 2^-64 of an index, so all of them together can't reach the quarter that's allowed.
const spare_bits = 3 * digits.bits

// The product of the radixes from place `start` up to `end`.
pub spec fn span(first: Int, fall: Int, start: Int, end: Int) -> Int {
  decreases max(end - start, 0)

  if end <= start {
    1
  } else {
    span(first, fall, start, end - 1) * (first - (end - 1) * fall)
  }
}

pub fn Radix.new(places: Size, first: Size, fall: Fall) -> Radix {
  claim result.total.value() == span(first, fall, 0, places)

  var batches = List<Batch>(), product: List<u64> = [1]
  for place in 0..places {
    invariant cover(batches, first, fall, place)

    radix = first - place * fall
    if edit batches.last() is some(batch) and words.joined(batch.whole, radix) is some(whole) {
      batch = Batch { ..batch, end: place + 1, whole }
    } else {
      batches.push(Batch { start: place, end: place + 1, whole: radix })
    }
  }

  for at, batch in batches {
    invariant limbs_value(product) == span(first, fall, 0, start_of(batches, at))

    proof spans_join(first, fall, 0, batch.start, batch.end)
    words.mul_add(edit product, batch.whole, 0)
  }

  total = Nat { limbs: product }
  size = digits.size_for(total.bit_length() + spare_bits)
  division = Nat.from_u64(1).shl(2 * size * digits.bits).div_rem(total) else panic("a radix is 0")
  blocks = batches.chunks(batches_in_block).map(chunk => Block(chunk))
  Radix { first, fall, blocks, size, reciprocal: digits.from_nat(division.quotient), total }
}

fn Block.new(batches: [Batch]) -> Block {
  var limbs: List<u64> = [1]
  for batch in batches { words.mul_add(edit limbs, batch.whole, 0) }
  whole = Nat { limbs }
  Block { batches: copy batches, whole: digits.from_nat(whole), bits: whole.bit_length() }
}

inline fn Radix.at(self, place: Size) -> Int { @first - place * @fall }

// Returns the number that has these figures, with zeros in place of those before `from`.
pub fn Radix.value(self, figures: [Int], from: Size = 0) -> Nat {
  var limbs = List<u64>()
  limbs.reserve(min(@total.limbs.size, batches_in_block))
  if @blocks is [block] {
    @read_block(block, figures, from, edit limbs)
    return Nat { limbs }
  }

  var sum = Padded(), earlier = Padded(), bits = 0
  sum.reset(0)
  for block in @blocks {
    @read_block(block, figures, from, edit limbs)
    swap(edit sum, edit earlier)
    bits += block.bits
    sum.reset(digits.size_for(bits))
    digits.load(edit sum.number()[..digits.size_for(block.bits)], limbs)
    digits.add_product(edit sum.number(), earlier, block.whole)
  }

  digits.to_nat(sum.number())
}

fn Radix.read_block(self, block: Block, figures: [Int], from: Size, edit limbs: List<u64>) {
  limbs.clear()
  for batch in block.batches {
    var word = 0
    for place in max(batch.start, from)..batch.end { word = word * @at(place) + figures[place] }
    words.mul_add(edit limbs, batch.whole, word)
  }
}

// Writes the figures of a number that's below the total.
pub fn Radix.expand(self, number: Nat, edit figures: [Int]) {
  if @total.limbs.size > short_limbs { return @expand_long(number, edit figures) }
  var limbs = [u64(0); short_limbs], used = number.limbs.size
  for at, limb in number.limbs { limbs[at] = limb }
  for block in reverse @blocks {
    for batch in reverse block.batches {
      var word: u64 = 0
      for at in reverse 0..used {
        (limbs[at], word) = word.div_wide(limbs[at], u64(batch.whole))
      }

      if used > 0 and limbs[used - 1] == 0 { used -= 1 }
      @write_batch(batch, word, edit figures)
    }
  }
}

inline fn Radix.write_batch(self, batch: Batch, word: u64, edit figures: [Int]) {
  // This is word / whole, rounded up. Each multiplication carries a figure out at its top.
  var (fraction, _) = word.div_wide(u64(batch.whole - 1), u64(batch.whole))
  var radix = u64(@at(batch.start))
  for edit figure in figures[batch.start..batch.end] {
    figure = Int(fraction.mul_high(radix))
    fraction = fraction *% radix
    radix -= u64(@fall)
  }
}

fn Radix.expand_long(self, number: Nat, edit figures: [Int]) {
  var rough = @rough_words(number), carry = 0
  for block in reverse @blocks {
    for batch in reverse block.batches {
      word = (rough.pop() else panic("a batch has no word")) + carry
      carry = if 0 <= word < batch.whole { 0 } else { word.floor_div(batch.whole) }
      @write_batch(batch, u64(word - carry * batch.whole), edit figures)
    }
  }
}

// Returns a word for each batch. Together they're the number, modulo the total, but one may be just
// outside its batch's range.
//
// Dividing would be several times slower than multiplying, so this starts from the fraction
// number / total. A block's words are carried out of a copy of the fraction's top, and then the
// whole fraction is multiplied past that block.
fn Radix.rough_words(self, number: Nat) -> List<Int> {
  var fraction = Padded(), earlier = Padded(), bits = @total.bit_length()
  earlier.reset(@size)
  digits.load(edit earlier.number(), number.limbs)
  fraction.reset(@size)

  // Adding from 1/4 to 1/2 to the number keeps rounding from changing its last figure.
  offset = @size * digits.bits - bits - 1
  fraction.number()[offset / digits.bits] = F64(1 << (offset % digits.bits))
  digits.add_product(edit fraction.number(), earlier, @reciprocal, @size)

  var rough = List<Int>(), top = List<u64>(), left_over: u64 = 0
  rough.reserve(@blocks.size * batches_in_block)
  for block in @blocks {
    top_digits = fraction.number().last_items((block.bits / digits.bits + 2).round_up(4))
    top.clear()
    top.grow_to(digits.limbs_for(top_digits.size), 0)
    digits.store(top_digits, edit top)

    // The last copy's end should match this one's start. If one has passed a whole number and the
    // other hasn't, that 1 belongs to the last word.
    start = top[top.size - 1]
    if edit rough.last() is some(word) and max(start, left_over) - min(start, left_over) > 1 << 63 {
      word += if start < left_over { 1 } else { -1 }
    }

    var used_bits = 0
    for batch in block.batches {
      rough.push(Int(words.mul_add_limbs(edit top[used_bits / 64..], batch.whole, 0)))
      used_bits += batch.whole.bit_width() - 1
    }

    left_over = top[top.size - 1]
    bits -= block.bits - 1
    swap(edit fraction, edit earlier)
    size = digits.size_for(bits + spare_bits)
    fraction.reset(size)
    digits.add_product(edit fraction.number(), earlier, block.whole, earlier.number().size - size)
  }

  rough
}
