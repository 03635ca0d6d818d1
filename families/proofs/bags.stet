// Why a bag's weights are the shares of the arrangements that are left.
part of bags

spec data Room { left: [Int] }

spec fn room_after(shape: Shape, start: [Int]) -> [Int] {
  claim result.size == draws.full_room(shape).size
  claim every kind, left in result { left == draws.full_room(shape)[kind] - start.count_of(kind) }

  full = draws.full_room(shape)
  range_list(0, full.size).map(kind => (full.get(kind) else 0) - start.count_of(kind))
}

spec fn Bag.has_shape(self) -> Bool {
  @length == @known_shape.length() and weights.are_floats(@sizes, draws.full_room(@known_shape))
}

spec fn Bag.holds(self, room: [Int]) -> Bool {
  @has_shape() and @weights.is_flat() and draws.are_weights(@known_shape, room, @weights.whole())
}

spec fn Bag.has_drawn(self, start: [Int]) -> Bool {
  claim if result and start.size == @length { @known_shape.has(start) } by {
    prove every left in room_after(@known_shape, start) { left == 0 }
  }

  room = room_after(@known_shape, start)
  draws.leaves(@known_shape, start, room) and @holds(room)
}

spec fn weights_of(shape: Shape, room: [Int]) -> [Int] {
  claim draws.are_weights(shape, room, result)

  range_list(0, room.size).map(kind => draws.weight(shape, room, kind))
}

// True if 1 has been taken from this number's weight, and the rest hasn't been passed on yet.
spec fn Bag.is_drawing(self, room: [Int], number: Int, weight: F64) -> Bool {
  before = weights_of(@known_shape, room)
  @has_shape()
    and @weights.is_flat()
    and draws.is_room(@known_shape, room)
    and draws.may_draw(@known_shape, room, number)
    and @weights.whole() == weights.changed(before, number, -1)
    and before[number] <= floats.max_exact
    and weight == F64(before[number])
}

proof fn sums_match(shape: Shape, room: [Int], whole: [Int]) {
  require draws.is_room(shape, room), draws.are_weights(shape, room, whole)
  claim every kind in 0..=room.size {
    weights.sum_below(whole, kind) == draws.weight_below(shape, room, kind)
  }

  claim whole.sum() == room.sum() and whole == weights_of(shape, room)

  draws.weights_add_up(shape, room, room.size)
}

proof fn passes_on(bag: Bag, room: [Int], number: Int, weight: F64) {
  require bag.is_drawing(room, number, weight)

  spec shape = bag.known_shape
  spec moved = draws.weight(shape, room, number) - draws.full_room(shape)[number]
  spec whole = bag.weights.whole()
  spec amount = weight - bag.sizes[number]
  claim amount == F64(moved) and amount.to_int() == moved and (amount > 0.0) == (moved > 0)
  claim if moved > 0 {
    number < whole.size - 1
      and moved <= whole[number]
      and draws.are_weights(
        shape,
        draws.drawn(room, number),
        weights.changed(weights.changed(whole, number, -moved), number + 1, moved),
      )
  } else {
    draws.are_weights(shape, draws.drawn(room, number), whole)
  }

  floats.are_exact(
    weight,
    bag.sizes[number],
    draws.weight(shape, room, number),
    draws.full_room(shape)[number],
  )
  draws.weights_after_draw(shape, room, number)
}

proof fn draw_leads(shape: Shape, start: [Int], kind: Int, choice: Choice) {
  spec room = room_after(shape, start)
  spec below = draws.weight_below(shape, room, kind)
  spec weight = draws.weight(shape, room, kind)
  spec longer = start + [kind]

  require draws.leaves(shape, start, room), draws.may_draw(shape, room, kind)
  require below <= floats.max_exact,
    weight <= floats.max_exact,
    choice.below == F64(below),
    choice.weight == F64(weight)

  claim room_after(shape, longer) == draws.drawn(room, kind)
    and draws.leaves(shape, longer, draws.drawn(room, kind))
  claim choice.below.to_int() == below and choice.weight.to_int() == weight
  claim choice.leads(
    Progress { left: room.sum(), passed: shape.index_of(start), ways: shape.count(start) },
    Progress { left: room.sum() - 1, passed: shape.index_of(longer), ways: shape.count(longer) },
  )

  floats.are_exact(choice.below, choice.weight, below, weight)
  draws.draw_shares(shape, room, kind)
  draws.count_is_ways(shape, start, room)
  draws.count_is_ways(shape, longer, draws.drawn(room, kind))
  draws.count_below_is_ways(shape, start, room, kind)
  order.next_number(shape, longer, start.size)
  prove longer[..start.size] == start and longer[..start.size + 1] == longer
}
