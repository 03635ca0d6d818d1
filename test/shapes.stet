// Compares the package with a plain model, on random shapes that are large enough for every
// shortcut. Rounding matters most at the edge of a choice, so most of the indexes are at one.
//
//     shapes [FIRST_SEED [COUNT [SCALE]]]
//
// SCALE multiplies the largest sizes. Each shape's seed is logged before it's tried, so that the
// last line says what panicked.
import arrangements { Range, Space }
import big { Nat }
import random { Rng }
import ./helpers/nats { last_index, nat }
import ./plain/model { Model, Shape, minus }

const default_count = 2_000

data Mismatch { seed: Int, what: Text }

// Returns a number up to `most`. Each length in bits is about as likely as any other.
fn spread(edit rng: Rng, most: Int) -> Int {
  rng.below(min(2 << rng.below(most.bit_width() + 2), most + 1))
}

fn some_counts(edit rng: Rng, lowest: Int, scale: Int) -> List<Int> {
  kinds = spread(edit rng, 200 * scale)
  largest = spread(edit rng, 2_000 * scale / max(kinds, 1))
  usual = List.filled_by(1 + spread(edit rng, 8), _ => lowest + rng.below(largest + 1))
  List.filled_by(kinds, _ => if rng.chance(0.1) {
    lowest + spread(edit rng, 20)
  } else {
    usual[rng.below(usual.size)]
  })
}

fn some_shape(edit rng: Rng, scale: Int) -> Shape {
  match rng.below(8) {
    0 => :orderings(List.filled(spread(edit rng, 1_500 * scale), 1))
    1 => :orderings(some_counts(edit rng, 0, scale))
    2 => {
      (many, few) = (spread(edit rng, 12_000 * scale), spread(edit rng, 150 * scale))
      :orderings(if rng.chance(0.5) { [many, few] } else { [few, many] })
    }
    3 => {
      size = spread(edit rng, 4_000 * scale)
      few = spread(edit rng, size)
      :selections(size, if rng.chance(0.5) { few } else { size - few })
    }
    4 => :selections(spread(edit rng, Size.largest()), spread(edit rng, 100 * scale))
    5 => {
      // Most of these have tiles. A size just under a power of two fills their words the most.
      chosen = 32 + spread(edit rng, 130 * scale)
      limit = 1 << rng.between(11, 36)
      :selections(limit - spread(edit rng, limit / 2), chosen)
    }
    6 => :groupings(some_counts(edit rng, 1, scale).sorted())
    else => {
      size = spread(edit rng, 300 * scale)
      fewest = spread(edit rng, size + 1)
      :partitions(
        size,
        fewest,
        if rng.chance(0.3) { size } else { fewest + spread(edit rng, size) },
      )
    }
  }
}

fn space_for(shape: Shape) -> Space {
  match shape {
    :orderings(counts) if counts.all(count => count == 1) => arrangements.orderings(counts.size)
    :orderings(counts) => arrangements.orderings_with_repeats(counts)
    :selections(size, chosen) => arrangements.selections(size, chosen)
    :groupings(sizes) => arrangements.groupings(sizes.reversed())
    :partitions(size, fewest, most) => arrangements.partitions(size, fewest, most)
  }
}

// Makes a stretch of a typical arrangement very low or very high.
fn skewed(edit rng: Rng, space: Space, shape: Shape, typical: [Int]) -> List<Int> {
  var list = copy typical
  start = rng.below(list.size + 1)
  end = start + spread(edit rng, list.size - start)
  is_low = rng.chance(0.5)
  match shape {
    :selections(_, _) => for at in start..end {
      list[at] = if is_low {
        typical[start] + at - start
      } else {
        typical[end - 1] - (end - 1 - at)
      }
    }
    else => {
      list[start..end].sort()
      if not is_low { list[start..end].reverse() }
    }
  }

  space.normalize(list)
}

// Returns what's wrong at this index and the few after it, if anything.
fn mismatch_at(space: Space, plain: Model, index: Nat) -> Str? {
  arrangement = space.unrank(index)
  if not plain.has(arrangement) or plain.count_before(arrangement) != index { return "unrank" }
  if space.rank(arrangement) != index { return "rank" }

  steps = min(minus(space.total, index).to_u64() else 200, 200)
  last = index.add(Nat.from_u64(steps - 1))
  var walk = space.walk(Range { start: index, end: last.add(nat(1)) }), previous = List<Int>()
  for step in 0..steps {
    if not walk.advance() or not space.has(walk.current) { return "a walk's step" }
    is_in_order = if step == 0 { walk.current == arrangement } else { previous < walk.current }
    if not is_in_order { return "a walk's order" }
    previous = walk.current
  }

  // So many rising arrangements between these two have to be all that there are.
  if walk.advance() or previous != space.unrank(last) { return "a walk's end" }
  none
}

fn mismatch(edit rng: Rng, shape: Shape) -> Str? {
  (space, plain) = (space_for(shape), Model(shape))
  if space.total != plain.total { return "the total" }
  if space.total.is_zero() { return none }

  typical_index = plain.some_index(edit rng)
  typical = space.unrank(typical_index)
  unusual = skewed(edit rng, space, shape, typical)
  if not plain.has(unusual) { return "normalize" }

  var indexes: List<Nat> = [typical_index, plain.count_before(unusual), nat(0)]
  indexes.push(last_index(space.total))
  for list in [typical, unusual] {
    edge = plain.count_before(list[..rng.below(list.size + 1)])
    indexes.push(edge)
    for gap in [nat(1), nat(1).shl(rng.below(space.total.bit_length()))] {
      if edge.checked_sub(gap) is some(before) { indexes.push(before) }
    }
  }

  for index in indexes {
    if mismatch_at(space, plain, index) is some(what) { return what }
  }

  none
}

fn main() {
  numbers = Env.args().map(arg => arg.to_int() else panic("an argument isn't a number"))
  first = numbers.get(0) else 0
  for seed in first..first + (numbers.get(1) else default_count) {
    Log.line("seed {seed}")
    var rng = random.new(seed)
    shape = some_shape(edit rng, numbers.get(2) else 1)
    if mismatch(edit rng, shape) is some(what) { fail Mismatch { seed, what: "{what} in {shape}" } }
  }
}
