// Converts between a long number and its *figures*, the highest first, where each place has its own
// radix.
//
// As many places as fit in a word are a *batch*, and each pass over the long number serves a whole
// *block* of batches.
import big { Nat, limbs_value }
import ./digits { Padded }
import ./words { Factor }

part proofs/radix

const batches_in_block = 20

// Up to this many limbs, plain division is quicker than setting up a fraction.
const short_limbs = 6

// `whole` is the product of the radixes from place `start` up to `end`.
data PlaceBatch { start: Size, end: Size, whole: Factor }

// `whole` is the product of the batches' wholes, in digits, and is below 2^bits.
data PlaceBlock { batches: List<PlaceBatch>, whole: List<F64>, bits: Int }

// Place p has the radix `first - p * fall`. `reciprocal` is base^(2 * size) / total.
pub type Radix {
  pub readonly places: Size,
  pub readonly first: Size,
  pub readonly fall: Fall,
  blocks: List<PlaceBlock>,
  size: Size,
  reciprocal: List<F64>,
  pub readonly total: Nat,
}
  claim @total.value() == span(@first, @fall, 0, @places)
  claim has_radixes(@first, @fall, @places)
  claim @blocks.size != 1 or cover(@blocks[0].batches, @first, @fall, @places)

// True if its conversions need no floats. Only those are proved.
pub spec fn Radix.is_short(self) -> Bool { @blocks.size == 1 and @total.limbs.size <= short_limbs }

pub type Fall = Int where 0 <= it <= 1

// A fraction keeps this many more bits than its figures need. Each block's rounding uses up far
// less than 2^-64 of an index, so all of them together can't reach the quarter that's allowed.
const spare_bits = 3 * digits.bits

// The product of the radixes from place `start` up to `end`.
pub spec fn span(first: Int, fall: Int, start: Int, end: Int) -> Int {
  decreases max(end - start, 0)

  if end <= start {
    1
  } else {
    span(first, fall, start, end - 1) * (first - (end - 1) * fall)
  }
}

// The number that has these figures.
pub spec fn value_of(first: Int, fall: Int, figures: [Int]) -> Int {
  last = figures.last() else return 0
  value_of(first, fall, figures[..figures.size - 1]) * (first - (figures.size - 1) * fall) + last
}

pub spec fn are_figures(first: Int, fall: Int, figures: [Int]) -> Bool {
  every place, figure in figures { 0 <= figure < first - place * fall }
}

pub fn Radix.new(places: Size, first: Size, fall: Fall) -> Radix {
  claim result.places == places and result.first == first and result.fall == fall
  claim if 1 <= places <= 64 and first == places and fall == 1 { result.is_short() }

  var batches = List<PlaceBatch>(), product: List<u64> = [1]
  for place in 0..places {
    invariant cover(batches, first, fall, place) and has_radixes(first, fall, place)
    invariant if first <= 64 and batches.last() is some(last) {
      last.start >= 4 * (batches.size - 1)
        and (last.end - last.start >= 4 or last.whole <= 1 << (6 * (last.end - last.start)))
    }

    radix = first - place * fall
    if edit batches.last() is some(batch) and words.joined(batch.whole, radix) is some(whole) {
      batch = PlaceBatch { ..batch, end: place + 1, whole }
    } else {
      batches.push(PlaceBatch { start: place, end: place + 1, whole: radix })
    }
  }

  for at, batch in batches {
    invariant limbs_value(product) == span(first, fall, 0, start_of(batches, at))

    proof spans_join(first, fall, 0, batch.start, batch.end)
    words.mul_add(edit product, batch.whole, 0)
  }

  total = Nat { limbs: product }
  size = digits.size_for(total.bit_length() + spare_bits)
  division = Nat.from_u64(1).shl(2 * size * digits.bits).div_rem(total) else panic("a radix is 0")
  blocks = List.filled_by(
    batches.size.ceil_div(batches_in_block),
    at => PlaceBlock(batches.chunk_up_to(at, batches_in_block)),
  )

  proof if 1 <= places <= 64 and first == places and fall == 1 {
    small_factorial_is_short(places, total)
  }

  Radix { places, first, fall, blocks, size, reciprocal: digits.from_nat(division.quotient), total }
}

fn PlaceBlock.new(batches: [PlaceBatch]) -> PlaceBlock {
  claim result.batches == batches

  var limbs: List<u64> = [1]
  for batch in batches { words.mul_add(edit limbs, batch.whole, 0) }
  whole = Nat { limbs }
  PlaceBlock { batches: copy batches, whole: digits.from_nat(whole), bits: whole.bit_length() }
}

inline fn Radix.at(self, place: Size) -> Int { @first - place * @fall }

// Returns the number that has these figures, with zeros in place of those before `from`.
pub fn Radix.value(self, figures: [Int], from: Size = 0) -> Nat {
  claim if @is_short() and from == 0 and figures.size == @places {
    result.value() == value_of(@first, @fall, figures)
  }

  var limbs = List<u64>()
  limbs.reserve(min(@total.limbs.size, batches_in_block))
  if @blocks is [block] {
    @read_block(block, figures, from, edit limbs)
    return Nat { limbs }
  }

  var sum = Padded(), earlier = Padded(), bits = 0
  sum.reset(0)
  for block in @blocks {
    @read_block(block, figures, from, edit limbs)
    swap(edit sum, edit earlier)
    bits += block.bits
    sum.reset(digits.size_for(bits))
    digits.load(edit sum.number()[..digits.size_for(block.bits)], limbs)
    digits.add_product(edit sum.number(), earlier, block.whole)
  }

  digits.to_nat(sum.number())
}

fn Radix.read_block(self, block: PlaceBlock, figures: [Int], from: Size, edit limbs: List<u64>) {
  spec is_whole = from == 0 and cover(block.batches, @first, @fall, figures.size)
  claim if is_whole { limbs_value(limbs) == value_of(@first, @fall, figures) }

  limbs.clear()
  for at, batch in block.batches {
    invariant if is_whole {
      limbs_value(limbs) == value_of(@first, @fall, figures[..start_of(block.batches, at)])
    }

    var word = 0
    for place in max(batch.start, from)..batch.end {
      invariant if is_whole {
        word == value_between(@first, @fall, figures, batch.start, place)
      }

      word = word * @at(place) + figures[place]
    }

    proof if is_whole {
      figures_join(@first, @fall, figures, 0, batch.start, batch.end)
    }

    proof if is_whole { value_from_start(@first, @fall, figures, batch.start) }

    words.mul_add(edit limbs, batch.whole, word)
  }
}

// Writes the figures of a number that's below the total.
pub fn Radix.expand(self, number: Nat, edit figures: [Int]) {
  spec is_valid = @is_short() and number.value() < @total.value() and old figures.size == @places
  claim if is_valid {
    are_figures(@first, @fall, figures) and value_of(@first, @fall, figures) == number.value()
  }

  if @total.limbs.size > short_limbs { return @expand_long(number, edit figures) }
  var limbs = [u64(0); short_limbs], used = number.limbs.size
  limbs[..used].copy_from(number.limbs)
  for at, block in reverse @blocks {
    invariant if is_valid {
      has_expanded(
        @first,
        @fall,
        number.value(),
        limbs_value(limbs[..used]),
        figures,
        if at == 0 { 0 } else { @places },
      )
    }

    for end, batch in reverse block.batches {
      invariant if is_valid {
        has_expanded(
          @first,
          @fall,
          number.value(),
          limbs_value(limbs[..used]),
          figures,
          start_of(block.batches, end),
        )
      }

      spec rest = limbs_value(limbs[..used])
      spec written = figures
      word = words.divide(edit limbs[..used], batch.whole)
      proof if used > 0 { big.prefix_value_step(limbs, used - 1) }
      if used > 0 and limbs[used - 1] == 0 { used -= 1 }
      @write_batch(batch, word, edit figures)
      proof if is_valid {
        expands_batch(
          @first,
          @fall,
          number.value(),
          rest,
          limbs_value(limbs[..used]),
          written,
          figures,
          batch.start,
          batch.end,
        )
      }
    }
  }

  proof if is_valid {
    has_expanded_all(@first, @fall, number.value(), limbs_value(limbs[..used]), figures)
  }
}

inline fn Radix.write_batch(self, batch: PlaceBatch, word: u64, edit figures: [Int]) {
  spec is_valid = batch.start < batch.end
    and batch.whole == span(@first, @fall, batch.start, batch.end)
    and has_radixes(@first, @fall, batch.end)
  claim every place, figure in figures {
    batch.start <= place < batch.end or figure == (old figures)[place]
  }

  claim if is_valid {
    value_between(@first, @fall, figures, batch.start, batch.end) == word
      and every place in batch.start..batch.end { 0 <= figures[place] < @first - place * @fall }
  }

  // This is word / whole, rounded up. Each multiplication carries a figure out at its top.
  var (fraction, _) = word.div_wide(u64(batch.whole - 1), u64(batch.whole))
  var radix = u64(@at(batch.start))
  spec rounded_up = fraction * batch.whole
  for place in batch.start..batch.end {
    invariant radix == @first - place * @fall

    invariant if is_valid {
      with_fraction(@first, @fall, figures, batch.start, place, batch.end, fraction) == rounded_up
        and every other in batch.start..place { 0 <= figures[other] < @first - other * @fall }
    }

    spec before = figures
    figures[place] = Int(fraction.mul_high(radix))
    proof scaling_keeps_order(fraction, 1 << 64, radix)
    proof carries_figure(
      @first,
      @fall,
      before,
      figures,
      batch.start,
      place,
      batch.end,
      fraction,
      fraction *% radix,
    )
    fraction = fraction *% radix
    radix -= u64(@fall)
  }
}

fn Radix.expand_long(self, number: Nat, edit figures: [Int]) {
  var rough = @rough_words(number), carry = 0
  for block in reverse @blocks {
    for batch in reverse block.batches {
      word = (rough.pop() else panic("a batch has no word")) + carry
      carry = if 0 <= word < batch.whole { 0 } else { word.floor_div(batch.whole) }
      @write_batch(batch, u64(word - carry * batch.whole), edit figures)
    }
  }
}

// Returns a word for each batch. Together they're the number, modulo the total, but one may be just
// outside its batch's range.
//
// Dividing would be several times slower than multiplying, so this starts from the fraction
// number / total. A block's words are carried out of a copy of the fraction's top, and then the
// whole fraction is multiplied past that block.
fn Radix.rough_words(self, number: Nat) -> List<Int> {
  var fraction = Padded(), earlier = Padded(), bits = @total.bit_length()
  earlier.reset(@size)
  digits.load(edit earlier.number(), number.limbs)
  fraction.reset(@size)

  // Adding from 1/4 to 1/2 to the number keeps rounding from changing its last figure.
  offset = @size * digits.bits - bits - 1
  fraction.number()[offset / digits.bits] = F64(1 << (offset % digits.bits))
  digits.add_product(edit fraction.number(), earlier, @reciprocal, @size)

  var rough = List<Int>(), top = List<u64>(), left_over: u64 = 0
  rough.reserve(@blocks.size * batches_in_block)
  for block in @blocks {
    top_digits = fraction.number().last_items((block.bits / digits.bits + 2).round_up(4))
    top.clear()
    top.grow_to(digits.limbs_for(top_digits.size), 0)
    digits.store(top_digits, edit top)

    // The last copy's end should match this one's start. If one has passed a whole number and the
    // other hasn't, that 1 belongs to the last word.
    start = top[top.size - 1]
    if edit rough.last() is some(word) and max(start, left_over) - min(start, left_over) > 1 << 63 {
      word += if start < left_over { 1 } else { -1 }
    }

    var used_bits = 0
    for batch in block.batches {
      rough.push(Int(words.mul_add_limbs(edit top[used_bits / 64..], batch.whole, 0)))
      used_bits += batch.whole.bit_width() - 1
    }

    left_over = top[top.size - 1]
    bits -= block.bits - 1
    swap(edit fraction, edit earlier)
    size = digits.size_for(bits + spare_bits)
    fraction.reset(size)
    digits.add_product(edit fraction.number(), earlier, block.whole, earlier.number().size - size)
  }

  rough
}
