// Orderings of the distinct items 0 to size - 1.
//
// Each item is one figure of the index in the factorial base: the number of unused items below it.
import big { Nat }
import ../counting/digits { to_int }
import ../counting/radix { Radix }
import ../counting/weights { Weights }
import ../rules/draws
import ../rules/lists
import ../rules/numbers { factorial }
import ../rules/shapes { Shape }
import ../rules/starts

part proofs/orderings

// Items are kept track of in packs, each of which has a word of bits or a vector of bytes.
const pack_size = 64

pub spec fn is_base_for(base: Radix, size: Int) -> Bool {
  base.places == size and base.first == size and base.fall == 1
}

// More items need a tree of packs and long fractions, which are in floats.
pub spec fn is_proved(base: Radix) -> Bool { base.is_short() and base.places <= pack_size }

pub fn factorial_base(size: Size) -> Radix {
  spec shape = Shape.orderings(shapes.ones(size))
  claim result.total.value() == shape.count([]) and is_base_for(result, size)
  claim if 1 <= size <= pack_size { is_proved(result) }

  proof draws.count_is_ways(shape, [], shapes.ones(size))
  proof draws.distinct_ways(size, shapes.ones(size))
  prove every end in 0..=size {
    radix.span(size, 1, 0, end) * factorial(size - end) == factorial(size)
  }

  Radix(size, size, 1)
}

pub fn has(ordering: [Int]) -> Bool {
  claim result == Shape.orderings(shapes.ones(ordering.size)).has(ordering)

  var is_seen = List.filled(ordering.size, u8(0))
  for at, item in ordering {
    invariant every other, mark in is_seen { (mark != 0) == (ordering[..at].count_of(other) >= 1) }

    edit mark = is_seen.get(item) else return false
    mark = 1
  }

  proof if not is_seen.has(0) { lists.counts_fill(ordering, shapes.ones(ordering.size)) }
  not is_seen.has(0)
}

// Returns a weight for each pack. The last one may count items that don't exist, which no figure
// reaches.
fn full_packs(size: Size) -> Weights { Weights(List.filled(size.ceil_div(pack_size), pack_size)) }

// Removes an item from its pack, and returns how many unused ones there were below it.
inline fn remove_item(edit unused: u64, item: Int) -> Int {
  bit = u64(1) << (item & (pack_size - 1))
  unused ^= bit
  (unused & (bit - 1)).count_ones()
}

pub simd fn rank(base: Radix, ordering: [Int]) -> Nat {
  spec size = ordering.size
  proved require is_base_for(base, size), distinct(size).has(ordering)
  claim if is_proved(base) { result.value() == distinct(size).index_of(ordering) }

  if ordering.size <= pack_size {
    var pack = u64.max_value(), few = [0; pack_size]
    spec var room = shapes.ones(size)
    for at, item in ordering {
      invariant has_figures(size, ordering[..at], room, few[..at]) and marks_room(pack, room)

      proof starts.arrangement_is_allowed(distinct(size), ordering, at)
      proof takes_figure(size, ordering[..at], room, few[..at], item)
      proof bits_below(pack, room, item)
      proof bit_is_cleared(pack, room, item)
      few[at] = remove_item(edit pack, item)
      spec room = draws.drawn(room, item)
    }

    return base.value(few[..ordering.size])
  }

  var weights = full_packs(ordering.size), figures = copy ordering
  var packs = List.filled(weights.leaves.size, u64.max_value())
  for edit item in figures {
    pack = item / pack_size
    item = to_int(weights.remove(pack)) + remove_item(edit packs[pack], item)
  }

  base.value(figures)
}

pub simd fn unrank(base: Radix, size: Size, index: Nat) -> List<Int> {
  proved require is_base_for(base, size), index.value() < base.total.value()
  claim if is_proved(base) { distinct(size).is_at(result, index.value()) }

  var ordering = List.filled(size, 0)
  base.expand(index, edit ordering)

  var full = [u8(0); pack_size]
  for place in 0..pack_size { full[place] = u8(place) }
  if size <= pack_size {
    spec figures = ordering
    spec var room = shapes.ones(size)
    proof all_are_listed(full, size)
    for at in 0..size {
      invariant ordering.size == size and ordering[at..] == figures[at..]
      invariant if is_proved(base) {
        has_figures(size, ordering[..at], room, figures[..at]) and lists_room(full, room)
      }

      spec start = ordering[..at]
      spec listed = full
      ordering[at] = remove_at(edit full, ordering[at])
      proof if is_proved(base) {
        removal_is_listed(listed, full, room, figures[at])
        takes_figure(size, start, room, figures[..at], ordering[at])
        prove ordering[..at + 1] == start + [ordering[at]]
          and figures[..at + 1] == figures[..at] + [figures[at]]
      }

      spec room = if ordering[at] < room.size { draws.drawn(room, ordering[at]) } else { room }
    }

    proof if is_proved(base) { lists.counts_fill(ordering, shapes.ones(size)) }
    return ordering
  }

  var positions = ordering.map(figure => F64(figure))
  full_packs(size).draw_all(edit positions, edit ordering)
  var packs = List.filled(size.ceil_div(pack_size), full)
  for at, edit item in ordering {
    item = item * pack_size + remove_at(edit packs[item], to_int(positions[at]))
  }

  ordering
}

// Removes and returns one of a pack's unused items, which are listed in order.
inline fn remove_at(edit unused: [u8; pack_size], position: Int) -> Int {
  claim 0 <= position < pack_size and result == (old unused)[position]
  claim every place in 0..pack_size - 1 {
    unused[place] == (old unused)[if place < position { place } else { place + 1 }]
  }

  item = unused[position]
  from = u8(position)
  var next = [u8(0); pack_size]
  for place in 0..pack_size { next[place] = unused[(place + 1) % pack_size] }
  for place in 0..pack_size {
    unused[place] = if u8(place) >= from { next[place] } else { unused[place] }
  }

  item
}
