// Divisions into groups of given sizes. A grouping lists each item's group, and group g has
// sizes[g] items. The sizes are in rising order, so groups of one size are neighbors. Those *twins*
// are interchangeable, so they're always numbered in the order of their first items.
//
// With m items left, a group that has begun and has room for w more gets the next item in w/m of
// the groupings. Of the twins that haven't begun, only the first may, and it stands for all their
// room. They're counted and numbered in bag_paths.stet.
import ../rules/draws
import ../rules/shapes { Shape }
import ./repeats

pub fn follows_twin(sizes: [Int], group: Int) -> Bool {
  0 < group < sizes.size and sizes[group - 1] == sizes[group]
}

// Returns each group's weight before any item is placed.
pub fn starting_weights(sizes: [Int]) -> List<Int> {
  spec shape = Shape.groupings(sizes)
  proved require every size in sizes { size >= 1 }
  claim draws.are_weights(shape, sizes, result)

  var room = copy sizes
  for group in reverse 1..sizes.size {
    invariant room.size == sizes.size and every other, weight in room {
      weight
        == if other >= group {
          draws.weight(shape, sizes, other)
        } else if other == group - 1 {
          sizes[other] * draws.twins_from(shape, other)
        } else {
          sizes[other]
        }
    }

    if follows_twin(sizes, group) { room[group - 1] += replace(edit room[group], 0) }
  }

  room
}

pub fn has(sizes: [Int], grouping: [Int]) -> Bool {
  claim if grouping.size == sizes.sum() { result == Shape.groupings(sizes).has(grouping) }

  if not repeats.has(sizes, grouping) { return false }
  var has_begun = List.filled(sizes.size, false)
  for at, group in grouping {
    invariant every other, has in has_begun { has == grouping[..at].has(other) }
    invariant every item in 0..at {
      if shapes.is_later_twin(sizes, grouping[item]) { grouping[..item].has(grouping[item] - 1) }
    }

    if follows_twin(sizes, group) and not has_begun[group - 1] { return false }
    has_begun[group] = true
  }

  true
}
