// An ordering of zeros and ones is a selection of the places that are *marked* with one of them.
import ./binomials { count_later }
import ./draws
import ./numbers { binomial }
import ./shapes { Shape }
import ./starts

pub spec fn counts_for(mark: Int, size: Int, chosen: Int) -> [Int] {
  claim result.size == 2 and result.sum() == size

  if mark == 0 { [chosen, size - chosen] } else { [size - chosen, chosen] }
}

pub spec fn places_of(list: [Int], mark: Int) -> [Int] {
  claim result.size == list.count_of(mark) and Shape.selections(list.size, result.size).has(result)

  last = list.last() else return []
  earlier = places_of(list[..list.size - 1], mark)
  if last == mark { earlier + [list.size - 1] } else { earlier }
}

pub proof fn marking_gives_places(mark: Int, selection: [Int], list: [Int]) {
  require 0 <= mark <= 1, Shape.selections(list.size, selection.size).has(selection)
  require every place, kind in list {
    kind == if selection.has(place) { mark } else { 1 - mark }
  }

  claim places_of(list, mark) == selection and list.count_of(1 - mark) == list.size - selection.size
  decreases list.size

  if list.size > 0 {
    kept = if selection.last() == list.size - 1 { selection.size - 1 } else { selection.size }
    marking_gives_places(mark, selection[..kept], list[..list.size - 1])
  }
}

// An ordering comes sooner if its zeros do, but later if its ones do.
pub proof fn indexes_match(mark: Int, size: Int, chosen: Int, list: [Int]) {
  spec shape = Shape.orderings(counts_for(mark, size, chosen))
  spec index = Shape.selections(size, chosen).index_of(places_of(list, mark))

  require 0 <= mark <= 1, shape.has(list)

  claim Shape.selections(size, chosen).has(places_of(list, mark))
  claim shape.index_of(list) == if mark == 0 { index } else { binomial(size, chosen) - 1 - index }

  starts_match(mark, size, chosen, list, size)
  binomials.earlier_and_later(size, chosen, places_of(list, mark))
}

// True if these are two selections, and each item is in just one of them.
pub spec fn are_opposites(size: Int, taken: [Int], left_out: [Int]) -> Bool {
  Shape.selections(size, taken.size).has(taken)
    and Shape.selections(size, size - taken.size).has(left_out)
    and every item in 0..size { taken.has(item) != left_out.has(item) }
}

// Selections come in the opposite order from what they leave out.
pub proof fn opposites_are_mirrored(size: Int, taken: [Int], left_out: [Int]) {
  require are_opposites(size, taken, left_out)
  claim Shape.selections(size, taken.size).index_of(taken)
    == count_later(size, left_out.size, left_out)

  list = range_list(0, size).map(item => if taken.has(item) { 0 } else { 1 })
  marking_gives_places(0, taken, list)
  marking_gives_places(1, left_out, list)
  indexes_match(0, size, taken.size, list)
  indexes_match(1, size, left_out.size, list)
  binomials.earlier_and_later(size, left_out.size, left_out)
}

proof fn starts_match(mark: Int, size: Int, chosen: Int, list: [Int], end: Int) {
  spec shape = Shape.orderings(counts_for(mark, size, chosen))

  require 0 <= mark <= 1, shape.has(list), 0 <= end <= size

  spec places = places_of(list[..end], mark)
  spec wanted = chosen - places.size
  spec later = count_later(size, chosen, places)
  claim draws.leaves(shape, list[..end], counts_for(mark, size - end, wanted))
  claim shape.index_of(list[..end])
    == if mark == 1 {
      later
    } else {
      binomial(size, chosen) - later - binomial(size - end, wanted)
    }

  decreases end

  if end > 0 {
    start = list[..end - 1]
    before = places_of(start, mark)
    room = counts_for(mark, size - end + 1, chosen - before.size)
    starts_match(mark, size, chosen, list, end - 1)
    starts.arrangement_is_allowed(shape, list, end - 1)
    draws.next_draw(shape, start, room, list[end - 1])
    prove draws.drawn(room, list[end - 1]) == counts_for(mark, size - end, wanted)
    zero_comes_first(counts_for(mark, size, chosen), start, room[0], room[1])
    numbers.binomial_is_symmetric(size - end, room[0] - 1)
  }
}

proof fn zero_comes_first(counts: [Int], start: [Int], zeros: Int, ones: Int) {
  require draws.leaves(:orderings(counts), start, [zeros, ones]), zeros + ones > 0
  claim Shape.orderings(counts).count_below(start, 1) == binomial(zeros + ones - 1, zeros - 1)

  draws.count_below_is_ways(:orderings(counts), start, [zeros, ones], 1)
  if zeros > 0 { draws.two_kinds_ways(counts, zeros - 1, ones) }
}
