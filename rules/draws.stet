// The counts of orderings and groupings, whose numbers are drawn from a bag. A *room* says how many
// copies of each number are still in it.
import ./numbers { factorial }
import ./shapes { Shape, is_later_twin }
import ./starts

pub spec fn full_room(shape: Shape) -> [Int] {
  match shape {
    :orderings(counts) | :groupings(counts) => counts
    else => []
  }
}

// True if this number can't be drawn until the one before it has been.
pub spec fn waits(shape: Shape, kind: Int) -> Bool {
  shape is :groupings(sizes) and is_later_twin(sizes, kind)
}

// Counts this number, and those that wait for it in turn.
pub spec fn twins_from(shape: Shape, kind: Int) -> Int {
  claim result >= 1
  decreases max(full_room(shape).size - kind, 0)

  if waits(shape, kind + 1) { twins_from(shape, kind + 1) + 1 } else { 1 }
}

pub spec fn is_room(shape: Shape, room: [Int]) -> Bool {
  full = full_room(shape)
  shape is :orderings(_) | :groupings(_) and room.size == full.size and every kind, left in room {
    0 <= left <= full[kind]
      and (full[kind] >= 1 or shape is :orderings(_))
      and if waits(shape, kind) and left < full[kind] { room[kind - 1] < full[kind] }
  }
}

pub spec fn may_draw(shape: Shape, room: [Int], kind: Int) -> Bool {
  0 <= kind < room.size
    and kind < full_room(shape).size
    and room[kind] > 0
    and not (waits(shape, kind) and room[kind - 1] == full_room(shape)[kind])
}

pub spec fn drawn(room: [Int], kind: Int) -> [Int] {
  require 0 <= kind < room.size
  claim result.sum() == room.sum() - 1

  room.with_item_at(kind, room[kind] - 1)
}

// The number of ways to empty the bag.
pub spec fn ways(shape: Shape, room: [Int]) -> Int {
  decreases (max(room.sum(), 0), 1, 0)

  if room.sum() <= 0 { 1 } else { ways_below(shape, room, room.size) }
}

pub spec fn ways_below(shape: Shape, room: [Int], end: Int) -> Int {
  decreases (max(room.sum(), 0), 0, max(end, 0))

  if end <= 0 or room.sum() <= 0 { return 0 }
  last = if may_draw(shape, room, end - 1) { ways(shape, drawn(room, end - 1)) } else { 0 }
  ways_below(shape, room, end - 1) + last
}

pub spec fn weight(shape: Shape, room: [Int], kind: Int) -> Int {
  claim result >= 0 and (result > 0) == may_draw(shape, room, kind)

  if not may_draw(shape, room, kind) { return 0 }
  room[kind] * unbegun(shape, room, kind)
}

spec fn unbegun(shape: Shape, room: [Int], kind: Int) -> Int {
  claim result >= 1

  if room.get(kind) == full_room(shape).get(kind) { twins_from(shape, kind) } else { 1 }
}

pub spec fn weight_below(shape: Shape, room: [Int], end: Int) -> Int {
  claim result >= 0

  if end <= 0 {
    0
  } else {
    weight_below(shape, room, end - 1) + weight(shape, room, end - 1)
  }
}

pub spec fn are_weights(shape: Shape, room: [Int], weights: [Int]) -> Bool {
  weights.size == room.size and every kind, own in weights { own == weight(shape, room, kind) }
}

// A draw takes 1 from a weight. If that stood for later twins too, their part passes to the next.
pub proof fn weights_after_draw(shape: Shape, room: [Int], kind: Int) {
  require is_room(shape, room), may_draw(shape, room, kind)

  spec moved = max(weight(shape, room, kind) - full_room(shape)[kind], 0)
  claim moved == 0 or kind + 1 < room.size
  claim every other in 0..room.size {
    weight(shape, drawn(room, kind), other) - weight(shape, room, other)
      == if other == kind { -1 - moved } else if other == kind + 1 { moved } else { 0 }
  }
}

// With m numbers left, weight/m of the ways go on with each one.
pub proof fn draw_shares(shape: Shape, room: [Int], kind: Int) {
  require is_room(shape, room), may_draw(shape, room, kind)
  claim is_room(shape, drawn(room, kind)) and room.sum() >= 1
  claim ways(shape, drawn(room, kind)) * room.sum() == ways(shape, room) * weight(shape, room, kind)
  claim ways_below(shape, room, kind) * room.sum()
    == ways(shape, room) * weight_below(shape, room, kind)

  one_draw(shape, room, kind, room.size)
  ways_formula(shape, room)
  ways_formula(shape, drawn(room, kind))
  ways_below_formula(shape, room, kind)
  whole = swaps(shape, room, room.size)
  (all, left, rest) = (ways(shape, room), room.sum(), factorial(room.sum() - 1))
  share_of(ways(shape, drawn(room, kind)), weight(shape, room, kind), all, left, whole, rest)
}

proof fn share_of(some_ways: Int, parts: Int, all: Int, left: Int, whole: Int, rest: Int) {
  require whole >= 1, all * whole == rest * left, some_ways * whole == rest * parts
  claim some_ways * left == all * parts
}

// The number of ways to swap copies, or whole twins, of the numbers below `end`.
spec fn swaps(shape: Shape, room: [Int], end: Int) -> Int {
  claim result >= 1

  if end <= 0 or end > room.size { return 1 }
  swaps(shape, room, end - 1) * (factorial(room[end - 1]) * unbegun(shape, room, end - 1))
}

proof fn one_draw(shape: Shape, room: [Int], kind: Int, end: Int) {
  require is_room(shape, room), may_draw(shape, room, kind), 0 <= end <= room.size
  claim is_room(shape, drawn(room, kind)) and room.sum() >= 1
  claim swaps(shape, room, end)
    == swaps(shape, drawn(room, kind), end)
      * (if kind < end { weight(shape, room, kind) } else { 1 })
  decreases end

  if end > 0 { one_draw(shape, room, kind, end - 1) }
}

pub proof fn weights_add_up(shape: Shape, room: [Int], end: Int) {
  require is_room(shape, room), 0 <= end <= room.size

  spec is_waiting = waits(shape, end) and room[end - 1] == full_room(shape)[end]
  claim weight_below(shape, room, end)
    == room[..end].sum() + if is_waiting { room[end] * twins_from(shape, end) } else { 0 }

  decreases end

  if end > 0 { weights_add_up(shape, room, end - 1) }
}

proof fn ways_formula(shape: Shape, room: [Int]) {
  require is_room(shape, room)
  claim ways(shape, room) * swaps(shape, room, room.size) == factorial(room.sum())
  decreases (max(room.sum(), 0), room.size + 1)

  if room.sum() > 0 {
    ways_below_formula(shape, room, room.size)
    weights_add_up(shape, room, room.size)
  } else {
    prove every end in 0..=room.size { swaps(shape, room, end) == 1 }
  }
}

proof fn ways_below_formula(shape: Shape, room: [Int], end: Int) {
  require is_room(shape, room), room.sum() > 0, 0 <= end <= room.size
  claim ways_below(shape, room, end) * swaps(shape, room, room.size)
    == factorial(room.sum() - 1) * weight_below(shape, room, end)
  decreases (max(room.sum(), 0), end)

  if end > 0 {
    ways_below_formula(shape, room, end - 1)
    if may_draw(shape, room, end - 1) {
      one_draw(shape, room, end - 1, room.size)
      ways_formula(shape, drawn(room, end - 1))
    }
  }
}

// Without repeats, that's the factorial.
pub proof fn distinct_ways(size: Int, room: [Int]) {
  require is_room(:orderings(shapes.ones(size)), room)
  claim ways(:orderings(shapes.ones(size)), room) == factorial(room.sum())

  shape = Shape.orderings(shapes.ones(size))
  ways_formula(shape, room)
  prove factorial(1) == 1
  prove every end in 0..=room.size { swaps(shape, room, end) == 1 }
}

// Neither the order of the counts nor their zeros change the number of orderings.
pub proof fn order_is_ignored(a: [Int], b: [Int]) {
  require is_permutation(a.filter(count => count > 0), b), every count in a { count >= 0 }
  claim Shape.orderings(a).count([]) == Shape.orderings(b).count([])

  prove a.sum() == b.sum() by {
    permutation_sum(a.filter(count => count > 0), b, count => count)
  }

  orderings_formula(a)  // Each count is the same factorial over the same product of factorials.
  orderings_formula(b)
  numbers.factorials_without_zeros(a)
  numbers.reordered_factorials(a.filter(count => count > 0), b)
}

proof fn orderings_formula(counts: [Int]) {
  spec shape = Shape.orderings(counts)

  require every count in counts { count >= 0 }

  claim shape.count([]) * numbers.factorials(counts) == factorial(counts.sum())

  count_is_ways(shape, [], counts)
  ways_formula(shape, counts)
  prove every end in 0..=counts.size {
    swaps(shape, counts, end) == numbers.factorials(counts[..end])
  }
}

// True if drawing these numbers is allowed, and leaves this room.
pub spec fn leaves(shape: Shape, start: [Int], room: [Int]) -> Bool {
  is_room(shape, room)
    and start.size + room.sum() == shape.length()
    and shapes.are_below(start, room.size)
    and (every kind, left in room { start.count_of(kind) + left == full_room(shape)[kind] })
    and if shape is :groupings(sizes) { shapes.twins_begin_in_order(start, sizes) }
}

pub proof fn next_draw(shape: Shape, start: [Int], room: [Int], kind: Int) {
  require leaves(shape, start, room)
  claim may_draw(shape, room, kind) == starts.allows(shape, start, kind)
  claim if may_draw(shape, room, kind) { leaves(shape, start + [kind], drawn(room, kind)) }
}

pub proof fn count_is_ways(shape: Shape, start: [Int], room: [Int]) {
  require leaves(shape, start, room)
  claim shape.count(start) == ways(shape, room)
  decreases (max(room.sum(), 0), room.size + 1)

  if room.sum() > 0 { count_below_is_ways(shape, start, room, room.size) }
}

pub proof fn count_below_is_ways(shape: Shape, start: [Int], room: [Int], end: Int) {
  require leaves(shape, start, room), room.sum() > 0, 0 <= end <= room.size
  claim shape.count_below(start, end) == ways_below(shape, room, end)
  decreases (max(room.sum(), 0), end)

  if end > 0 {
    count_below_is_ways(shape, start, room, end - 1)
    if may_draw(shape, room, end - 1) {
      count_is_ways(shape, start + [end - 1], drawn(room, end - 1))
    } else {
      starts.nothing_follows(shape, start, end - 1)
    }
  }
}

// The room for the end of the first arrangement: all the numbers from `from` up, and some copies of
// the one before.
spec fn end_room(shape: Shape, from: Int, copies: Int) -> [Int] {
  claim result.size == full_room(shape).size
  claim every kind, left in result {
    left
      == if kind >= from { full_room(shape)[kind] } else if kind == from - 1 { copies } else { 0 }
  }

  range_list(0, full_room(shape).size).map(kind => {
    if kind >= from {
      full_room(shape).get(kind) else 0
    } else if kind == from - 1 {
      copies
    } else {
      0
    }
  })
}

// True if that end has this many numbers, and this many ways to draw them.
pub spec fn is_end(shape: Shape, from: Int, copies: Int, length: Int, count: Int) -> Bool {
  room = end_room(shape, from, copies)
  is_room(shape, full_room(shape)) and length == room.sum() and count == ways(shape, room)
}

pub proof fn ends_start_empty(shape: Shape) {
  require is_room(shape, full_room(shape))
  claim is_end(shape, full_room(shape).size, 0, 0, 1)
}

pub proof fn end_grows(shape: Shape, from: Int, copies: Int, length: Int, count: Int) {
  require 1 <= from <= full_room(shape).size, 0 <= copies < full_room(shape)[from - 1]
  require is_end(shape, from, copies, length, count)

  spec twins = if copies + 1 == full_room(shape)[from - 1] {
    twins_from(shape, from - 1)
  } else {
    1
  }

  claim count * (length + 1) % ((copies + 1) * twins) == 0
  claim is_end(shape, from, copies + 1, length + 1, count * (length + 1) / ((copies + 1) * twins))

  room = end_room(shape, from, copies + 1)
  prove drawn(room, from - 1) == end_room(shape, from, copies)
  draw_shares(shape, room, from - 1)
  numbers.exact_quotient(count * (length + 1), ways(shape, room), (copies + 1) * twins)
}

pub proof fn end_takes_kind(shape: Shape, from: Int, length: Int, count: Int) {
  require 1 <= from <= full_room(shape).size
  require is_end(shape, from, full_room(shape)[from - 1], length, count)
  claim is_end(shape, from - 1, 0, length, count)
}

pub proof fn end_is_whole(shape: Shape, length: Int, count: Int) {
  require is_end(shape, 0, 0, length, count)
  claim count == shape.count([])

  count_is_ways(shape, [], full_room(shape))
}

pub proof fn two_kinds_ways(counts: [Int], zeros: Int, ones: Int) {
  require is_room(:orderings(counts), [zeros, ones])
  claim ways(:orderings(counts), [zeros, ones]) == numbers.binomial(zeros + ones, zeros)
  decreases max(zeros + ones, 0)

  shape = Shape.orderings(counts)
  if zeros > 0 { two_kinds_ways(counts, zeros - 1, ones) }
  if ones > 0 { two_kinds_ways(counts, zeros, ones - 1) }
  prove ways_below(shape, [zeros, ones], 1)
    == if zeros > 0 { ways(shape, [zeros - 1, ones]) } else { 0 }
}
