// Why an ordering's figures give its index, and how a pack keeps track of the unused items.
part of orderings

spec fn distinct(size: Int) -> Shape { :orderings(shapes.ones(size)) }

// True if these are the first figures of the indexes with this start, which leaves this room.
spec fn has_figures(size: Int, start: [Int], room: [Int], figures: [Int]) -> Bool {
  size >= 0
    and draws.leaves(distinct(size), start, room)
    and figures.size == start.size
    and distinct(size).index_of(start)
      == radix.value_of(size, 1, figures) * factorial(size - start.size)
}

proof fn takes_figure(size: Int, start: [Int], room: [Int], figures: [Int], item: Int) {
  require has_figures(size, start, room, figures), 0 <= item < size, room[item] > 0
  claim has_figures(size, start + [item], draws.drawn(room, item), figures + [room[..item].sum()])

  shape = distinct(size)
  below = room[..item].sum()
  draws.next_draw(shape, start, room, item)
  draws.draw_shares(shape, room, item)
  draws.count_below_is_ways(shape, start, room, item)
  draws.distinct_ways(size, room)
  draws.weights_add_up(shape, room, item)
  numbers.cancels(shape.count_below(start, item), factorial(room.sum() - 1) * below, room.sum())
  prove shape.index_of(start + [item]) == shape.index_of(start) + factorial(room.sum() - 1) * below
}

spec fn marks_room(pack: u64, room: [Int]) -> Bool {
  room.size <= pack_size and every item, left in room { (pack >> item) & 1 == left }
}

proof fn bits_below(pack: u64, room: [Int], item: Int) {
  require marks_room(pack, room), 0 <= item < room.size
  claim ((pack ^ (u64(1) << item)) & u64((1 << item) - 1)).count_ones() == room[..item].sum()

  prove (pack ^ (u64(1) << item)) & u64((1 << item) - 1) == pack & u64((1 << item) - 1) by bits
  prove every end in 0..=item {
    (pack & u64((1 << end) - 1)).count_ones() == room[..end].sum()
  } by {
    if end > 0 { one_more_bit(pack, end - 1) }
  }
}

proof fn one_more_bit(pack: u64, item: Int) {
  require 0 <= item < pack_size - 1
  claim (pack & u64((1 << (item + 1)) - 1)).count_ones()
    == (pack & u64((1 << item) - 1)).count_ones() + Int((pack >> item) & 1)
}

proof fn bit_is_cleared(pack: u64, room: [Int], item: Int) {
  require marks_room(pack, room), 0 <= item < room.size, room[item] > 0
  claim marks_room(pack ^ (u64(1) << item), draws.drawn(room, item))
}

// True if the pack lists the items that are still in the room, in order.
spec fn lists_room(pack: [u8; pack_size], room: [Int]) -> Bool {
  room.sum() <= pack_size
    and (every left in room { 0 <= left <= 1 })
    and every place in 0..room.sum() {
      pack[place] < room.size and room[pack[place]] == 1 and room[..pack[place]].sum() == place
    }
}

proof fn all_are_listed(pack: [u8; pack_size], size: Int) {
  require 0 <= size <= pack_size, every place in 0..pack_size { pack[place] == place }
  claim lists_room(pack, shapes.ones(size))
}

proof fn removal_is_listed(
  before: [u8; pack_size],
  after: [u8; pack_size],
  room: [Int],
  position: Int,
) {
  require lists_room(before, room), 0 <= position < room.sum()
  require every place in 0..pack_size - 1 {
    after[place] == before[if place < position { place } else { place + 1 }]
  }

  claim before[position] < room.size and lists_room(after, draws.drawn(room, before[position]))

  item = Int(before[position])
  rest = draws.drawn(room, item)
  prove every place in 0..rest.sum() {
    after[place] < rest.size and rest[after[place]] == 1 and rest[..after[place]].sum() == place
  }
}
