// Works out the terms of by_gap.stet from nearby ones that are kept in a table.
//
// A term is C(after, wanted) = after! / ((after - wanted)! wanted!). A *tile* covers a few values
// of each, and holds the smallest after! over the largest (after - wanted)! and wanted!. So any of
// its terms is that times a few dozen small factors. The tile's quotient needn't be whole, and is
// kept as words.divide_by_odd leaves it.
//
// There are only tiles near the terms that typical selections have. Any other term starts from
// 1 / wanted!, and needs all `wanted` of its factors.
import big { Nat }
import ../../counting/digits { Row, lane_numbers, lanes, to_int }
import ../../counting/factorials { Batched }
import ../../counting/words
import ../../rules/bounds

// A strip is the tiles for this many values of `wanted`. A bound in rules/bounds.stet follows from
// this.
const height = 16

// This trades memory for time. Tiles are made wider until they fit.
pub const default_table_bytes = 4 << 20

// A strip's tiles reach this many standard deviations beyond the means of its terms.
const reach = 2.2

// `inverse` is 1 / most_wanted!. Tile t starts where `after` is (first + t) * width, and has `size`
// digits, which `tiles` holds as limbs. Its terms all have the `shared` factors from there down.
data Strip {
  most_wanted: Size,
  inverse: List<u64>,
  shared: Int,
  first: Size,
  size: Size,
  tiles: List<u64>,
}

// A multiplier holds `per_multiplier` factors up to `size`, beside one up to `chosen`. The root in
// `guess_after` needs log2(wanted!) for each value of `wanted`.
pub type Tiles {
  size: Size,
  chosen: Size,
  width: Size,
  per_multiplier: Int,
  strips: List<Strip>,
  logs: List<F64>,
}
  claim 1 <= @per_multiplier
    and @per_multiplier * @size.bit_width() + @chosen.bit_width() < digits.bits

// Returns the tiles for this shape, or none if they wouldn't be the quickest way.
pub fn for_shape(size: Size, chosen: Size, total: Nat) -> Tiles? {
  claim if bounds.is_modest(size, chosen) { result is none }

  if chosen < 2 * height or chosen > size { return none }

  // Beyond this, a float's guesses at the items would often be wrong.
  if i128(size) * chosen > 1 << 42 { return none }
  width = width_for(size, chosen, total, default_table_bytes)
  if size / chosen < min(width, chosen / 2) + height { return none }
  Tiles(size, chosen, width)
}

fn width_for(size: Size, chosen: Size, total: Nat, table_bytes: Size) -> Size {
  claim result >= height

  var span = 0.0
  for fewest_wanted in 1..=chosen by height {
    (lowest, highest) = typical_range(size, chosen, fewest_wanted)
    span += F64(highest - lowest)
  }

  max(height, to_int(span * F64(4 * total.limbs.size + 24) / F64(table_bytes)))
}

// Returns the lowest and highest `after` that a strip should have tiles for.
fn typical_range(size: Size, chosen: Size, fewest_wanted: Size) -> (Int, Int) {
  low = F64(fewest_wanted) / F64(chosen + 1)
  high = F64(min(fewest_wanted + height - 1, chosen)) / F64(chosen + 1)
  middle = (low + high) / 2.0
  margin = reach * (middle * (1.0 - middle) / F64(chosen + 2)).sqrt()
  (to_int(F64(size) * max(low - margin, 0.0)), to_int(F64(size) * min(high + margin, 1.0)))
}

// Returns enough digits for C(after, wanted), and for any term whose numbers are no larger.
fn size_for_terms(after: Size, wanted: Size) -> Size {
  digits.size_for(to_int(F64(wanted) * (2.72 * F64(max(after, wanted)) / F64(wanted)).log2()) + 1)
}

pub fn Tiles.new(size: Size, chosen: Size, width: Size) -> Tiles {
  proved require 1 <= size and size.bit_width() + chosen.bit_width() < digits.bits

  var strips = List<Strip>(), logs: List<F64> = [0.0]
  var inverse = Nat.from_u64(1).low_limbs(digits.limbs_for(size_for_terms(size, chosen)))
  for fewest_wanted in 1..=chosen by height {
    most_wanted = min(fewest_wanted + height - 1, chosen)
    for wanted in fewest_wanted..=most_wanted { logs.push(logs[wanted - 1] + F64(wanted).log2()) }
    _ = words.divide_by_odd(edit inverse, odd_parts(fewest_wanted - 1, most_wanted).multipliers)
    own_inverse = inverse[..digits.limbs_for(size_for_terms(size, most_wanted))]
    shared = fewest_wanted + 1 - width
    var strip = Strip { most_wanted, inverse: own_inverse, shared, first: 0, size: 0, tiles: [] }
    if shared >= height / 2 {
      (lowest, highest) = typical_range(size, chosen, fewest_wanted)
      strip.lay_tiles(max(lowest, shared + width) / width, highest / width, width)
    }

    strips.push(strip)
  }

  per_multiplier = (digits.bits - 1 - chosen.bit_width()) / size.bit_width()
  Tiles { size, chosen, width, per_multiplier, strips, logs }
}

fn Strip.lay_tiles(edit self, first: Size, last: Size, width: Size) {
  @first = first
  @size = min(size_for_terms((last + 1) * width, @most_wanted), digits.size_of_limbs(@inverse.size))
  var tile = copy @inverse[..digits.limbs_for(@size)]
  @tiles.reserve_exact(max(last + 1 - first, 0) * tile.size)
  multiply(edit tile, odd_parts(first * width - @shared, first * width))
  for start in first * width..=last * width by width {
    @tiles.extend(tile)
    multiply(edit tile, odd_parts(start, start + width))
    _ = words.divide_by_odd(
      edit tile,
      odd_parts(start - @shared, start - @shared + width).multipliers,
    )
  }
}

fn multiply(edit limbs: [u64], factors: Batched) {
  for multiplier in factors.multipliers { _ = words.mul_add_limbs(edit limbs, multiplier, 0) }
}

// Returns high! / low!, apart from its twos.
fn odd_parts(low: Size, high: Size) -> Batched {
  var factors = Batched()
  for factor in low + 1..=high { factors.include(factor >> factor.trailing_zeros()) }
  factors
}

// What a tile is multiplied by: a power of two, and three runs of factors. Each run is given as its
// highest factor and its length. Those of `small` are at most `chosen`, and the rest at most
// `size`.
data Factors { power: F64, upper: Run, lower: Run, small: Run }
data Run { high: F64, length: F64 }

inline fn Run.between(low: Int, high: Int) -> Run {
  Run { high: F64(high), length: F64(high - low) }
}

inline fn Run.at(self, place: F64, otherwise: F64) -> F64 {
  if place < @length { @high - place } else { otherwise }
}

// Deals the factors out to `count` multipliers, so that each gets a small one and `per_multiplier`
// others. Returns a row of them, with only the power's twos left in them.
inline fn Factors.dealt(self, first_multiplier: Int, count: Int, per_multiplier: Int) -> Row {
  var row = [0.0; lanes], places = [0.0; lanes]
  for lane in 0..lanes { places[lane] = F64(first_multiplier) + lane_numbers[lane] }
  for lane in 0..lanes { row[lane] = @small.at(places[lane], 1.0) }
  for _ in 0..per_multiplier {
    for lane in 0..lanes {
      row[lane] *= @upper.at(places[lane], @lower.at(places[lane] - @upper.length, 1.0))
      places[lane] += F64(count)
    }
  }

  // The very last place is left free for the power.
  end = F64((per_multiplier + 1) * count - 1)
  for lane in 0..lanes {
    row[lane] = digits.odd_part(row[lane]) * (if places[lane] == end { @power } else { 1.0 })
  }

  row
}

// Returns the limbs of the tile that covers a term, which are empty if there's none.
inline fn Tiles.tile(self, after: Size, wanted: Size) -> [u64] {
  strip = @strips[(wanted - 1) / height]
  limbs = digits.limbs_for(strip.size)
  at = (after / @width - strip.first) * limbs
  strip.tiles.slice(at, at + limbs) else []
}

// Returns enough digits for any term in the strip that has `wanted`.
inline fn Tiles.size_for_strip(self, wanted: Size) -> Size {
  digits.size_of_limbs(@strips[(wanted - 1) / height].inverse.size)
}

// Adds sign * C(after, wanted), which mustn't be 0. The sum has to be no larger than such a term
// can be.
inline fn Tiles.add_term(
  self,
  edit sum: [F64],
  sign: F64,
  after: Size,
  wanted: Size,
  edit scratch: [F64],
) {
  strip = @strips[(wanted - 1) / height]
  tile = @tile(after, wanted)
  (limbs, start, shared) = if tile.is_empty() {
    (strip.inverse[..], after, 0)
  } else {
    (tile, after - after % @width, strip.shared)
  }

  edit term = scratch[..digits.size_of_limbs(limbs.size)]
  digits.load(edit term, limbs)

  // By Kummer's theorem, the term has a two for each carry in wanted + (after - wanted).
  factors = Factors {
    power: F64(1 << (wanted.count_ones() + (after - wanted).count_ones() - after.count_ones())),
    upper: Run.between(start, after),
    lower: Run.between(after - wanted, start - shared),
    small: Run.between(wanted, strip.most_wanted),
  }

  count = max((wanted - shared) / @per_multiplier + 1, strip.most_wanted - wanted)
  for first in 0..count by lanes {
    row = factors.dealt(first, count, @per_multiplier)
    digits.multiply_by_all(edit term, row.first_items(count - first))
  }

  digits.tighten(edit term)
  digits.add(edit sum[..@size_for_strip(wanted)], term, sign)
}

// Returns the number of selections that come after this one.
pub simd fn Tiles.count_later(self, selection: [Int]) -> Nat {
  var later = digits.zero(size_for_terms(@size, @chosen)), scratch = digits.zero(later.size)
  for at, item in reverse selection {
    (after, wanted) = (@size - 1 - item, @chosen - at)
    if at > 0 {
      next = @tile(@size - 1 - selection[at - 1], wanted + 1)
      for limb in 0..next.size by 8 { next.prefetch(limb) }
    }

    if after >= wanted { @add_term(edit later, 1.0, after, wanted, edit scratch) }
  }

  digits.to_nat(later)
}

// Returns the selection that has `later` others after it, or none if an item was too close to call.
//
// The items are only guessed. But their terms are subtracted exactly, so if those use up `later`,
// they're right.
pub simd fn Tiles.with_later(self, later: Nat) -> List<Int>? {
  var rest = digits.from_limbs(later.limbs, size_for_terms(@size, @chosen))
  var selection = List.filled_by(@chosen, at => @size - @chosen + at)
  var scratch = digits.zero(rest.size), previous = @size
  for at, edit item in selection {
    wanted = @chosen - at
    used = digits.used(rest[..@size_for_strip(min(wanted + 1, @chosen))])
    if used == 0 { break }
    if rest[used - 1] < 0.0 { return none }

    // If an earlier guess was too low, more is left than any item could use up.
    guess = max(@guess_after(rest, used, wanted), F64(wanted))
    if guess >= F64(previous) { return none }
    after = to_int(guess)
    @add_term(edit rest, -1.0, after, wanted, edit scratch)
    item = @size - 1 - after
    previous = after
  }

  if digits.used(rest) == 0 { selection } else { none }
}

// Estimates the `after` at which C(after, wanted) reaches the limit, whose digits end at `used`.
inline fn Tiles.guess_after(self, limit: [F64], used: Size, wanted: Size) -> F64 {
  // Adding a half puts a small limit well away from any term that's equal to it.
  leading = digits.near(limit, used) + (if used == 1 { 0.5 / digits.base } else { 0.0 })
  log = leading.log2() + F64(used * digits.bits) + @logs[wanted]

  // The falling product's factors have this geometric mean, and a series gives their middle.
  mean = (log / F64(wanted)).exp2()
  spread = F64(wanted * wanted - 1) / 24.0
  second = spread * (F64(3 * wanted * wanted - 7) / 40.0 - 1.5 * spread)
  middle = mean + (spread + second / (mean * mean)) / mean

  // A limit that's just under a term is common, since that's where a run of selections begins.
  middle * (1.0 - 1.0 / F64(1 << 45)) + F64(wanted - 1) / 2.0
}
