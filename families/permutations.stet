// Orderings of the distinct items 0 to size - 1.
//
// Each item is one figure of the index in the factorial base: the number of unused items below it.
import big { Nat }
import ../counting/digits { to_int }
import ../counting/radix { Radix }
import ../counting/weights { Weights }
import ../rules/draws
import ../rules/lists
import ../rules/numbers { factorial }
import ../rules/shapes { Shape }

// Items are kept track of in packs, each of which has a word of bits or a vector of bytes.
const pack_size = 64

pub fn factorial_base(size: Size) -> Radix {
  spec shape = Shape.orderings(shapes.ones(size))
  claim result.total.value() == shape.count([])

  proof draws.count_is_ways(shape, [], shapes.ones(size))
  proof draws.distinct_ways(size, shapes.ones(size))
  prove every end in 0..=size {
    radix.span(size, 1, 0, end) * factorial(size - end) == factorial(size)
  }

  Radix(size, size, 1)
}

pub fn has(ordering: [Int]) -> Bool {
  claim result == Shape.orderings(shapes.ones(ordering.size)).has(ordering)

  var is_seen = List.filled(ordering.size, u8(0))
  for at, item in ordering {
    invariant every other, mark in is_seen { (mark != 0) == (ordering[..at].count_of(other) >= 1) }

    edit mark = is_seen.get(item) else return false
    mark = 1
  }

  proof if not is_seen.has(0) { lists.counts_fill(ordering, shapes.ones(ordering.size)) }
  not is_seen.has(0)
}

// Returns a weight for each pack. The last one may count items that don't exist, which no figure
// reaches.
fn full_packs(size: Size) -> Weights { Weights(List.filled(size.ceil_div(pack_size), pack_size)) }

// Removes an item from its pack, and returns how many unused ones there were below it.
inline fn remove_item(edit unused: u64, item: Int) -> Int {
  bit = u64(1) << (item & (pack_size - 1))
  unused ^= bit
  (unused & (bit - 1)).count_ones()
}

pub simd fn rank(base: Radix, ordering: [Int]) -> Nat {
  if ordering.size <= pack_size {
    var pack = u64.max_value(), few = [0; pack_size]
    for at, item in ordering { few[at] = remove_item(edit pack, item) }
    return base.value(few[..ordering.size])
  }

  var weights = full_packs(ordering.size), figures = copy ordering
  var packs = List.filled(weights.leaves.size, u64.max_value())
  for edit item in figures {
    pack = item / pack_size
    item = to_int(weights.remove(pack)) + remove_item(edit packs[pack], item)
  }

  base.value(figures)
}

pub simd fn unrank(base: Radix, size: Size, index: Nat) -> List<Int> {
  var ordering = List.filled(size, 0)
  base.expand(index, edit ordering)

  var full = [u8(0); pack_size]
  for place in 0..pack_size { full[place] = u8(place) }
  if size <= pack_size {
    for edit item in ordering { item = remove_at(edit full, item) }
    return ordering
  }

  var positions = ordering.map(figure => F64(figure))
  full_packs(size).draw_all(edit positions, edit ordering)
  var packs = List.filled(size.ceil_div(pack_size), full)
  for at, edit item in ordering {
    item = item * pack_size + remove_at(edit packs[item], to_int(positions[at]))
  }

  ordering
}

// Removes and returns one of a pack's unused items, which are listed in order.
inline fn remove_at(edit unused: [u8; pack_size], position: Int) -> Int {
  item = unused[position]
  from = u8(position)
  var next = [u8(0); pack_size]
  for place in 0..pack_size { next[place] = unused[(place + 1) % pack_size] }
  for place in 0..pack_size {
    unused[place] = if u8(place) >= from { next[place] } else { unused[place] }
  }

  item
}
