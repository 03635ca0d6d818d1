// Counts the ways to finish a partition.
//
// Let ways(m, j) count the ways to place the last m items once j groups have begun. The next item
// joins one of those groups or begins another, so
//
//     ways(m, j) = j * ways(m - 1, j) + ways(m - 1, j + 1)
//
// A *level* is some of the counts for one m.
import ../../counting/digits { Halves, lanes, row_at, set_row }

// A count is fraction * base^used, to within a float's rounding.
pub data Rough { fraction: F64, used: Int }

pub inline fn Rough.of(count: [F64]) -> Rough {
  used = digits.used(count)
  Rough { fraction: digits.near(count, used), used }
}

// Returns about count / base^place. A count that's vastly above or below that is brought nearer, so
// that it fits in a float, and is still out of reach of any multiplier.
pub inline fn Rough.over_base_to(self, place: Int) -> F64 {
  @fraction * F64.from_bits(u64(1023 + (@used - place).clamp(-12, 12) * digits.bits) << 52)
}

// Has ways(left, j) for each j from `first`. They're end to end in `counts`, with `size` digits
// each.
pub data Level { left: Size, first: Size, size: Size, counts: List<F64>, rough: List<Rough> }
  where digits.is_tight(counts)

// A level that's being worked on. Its counts are loose, and the top digit of each is 0.
pub type Sweep {
  fewest: Size,
  pub readonly left: Size,
  first: Size,
  pub readonly counts: List<List<F64>>,
}

// Starts with no items left.
pub fn Sweep.new(fewest: Size, most: Size) -> Sweep {
  counts = List.filled_by(most + 1, begun => digits.from_limbs([u64(begun >= fewest)], lanes))
  Sweep { fewest, left: 0, first: 0, counts }
}

// Starts from a level's counts for `first` to `last` groups.
pub fn Level.sweep(self, fewest: Size, first: Size, last: Size) -> Sweep {
  used = @rough[first - @first..last + 1 - @first].map(rough => rough.used).max() else 0
  counts = List.filled_by(
    last + 1 - first,
    at => with_room(@counts.chunk(first + at - @first, @size)[..used]),
  )
  Sweep { fewest, left: @left, first, counts }
}

// Moves to one more item left, and keeps the counts for up to `last` groups. A count that it needs
// and doesn't have is taken to be 0.
pub simd fn Sweep.add_item(edit self, last: Size) {
  claim @left == old @left + 1

  @left += 1
  kept = min(last + 1 - @first, @counts.size)
  if kept == @counts.size { @counts.push(digits.zero(@counts[0].size)) }

  // With fewer groups than this, the items that are left can't begin enough.
  var is_full = false
  for at in max(@fewest - @left - @first, 0)..kept {
    multiply_and_add(edit @counts[at], F64(@first + at), @counts[at + 1])
    is_full = is_full | (@counts[at].last() != 0.0)
  }

  @counts.truncate(kept)
  if not is_full { return }
  for edit count in @counts { count = with_room(count) }
}

// Returns a copy that fills whole rows, and has a 0 at its top.
fn with_room(count: [F64]) -> List<F64> {
  var longer = digits.zero((count.size + 1).round_up(lanes))
  longer[..count.size].copy_from(count)
  longer
}

inline fn multiply_and_add(edit number: [F64], multiplier: F64, other: [F64]) {
  require other.size == number.size

  var carries = [0.0; lanes], at: Size = 0
  while at + lanes <= number.size {
    sum = Halves.of_product_plus(row_at(number, at), multiplier, row_at(other, at))
    set_row(edit number, at, sum.carried(edit carries))
    at += lanes
  }
}

// Returns the counts for `first` to `last` groups.
pub simd fn Sweep.level(self, first: Size, last: Size) -> Level {
  wanted = @counts[first - @first..last + 1 - @first]
  size = ((wanted.map(count => digits.used(count)).max() else 0) + 1).round_up(lanes)
  var counts = List.filled(wanted.size * size, 0.0), rough = List<Rough>()
  for at, count in wanted {
    edit kept = counts.chunk(at, size)
    digits.add(edit kept, count, 1.0)
    rough.push(Rough.of(kept))
  }

  Level { left: @left, first, size, counts, rough }
}
