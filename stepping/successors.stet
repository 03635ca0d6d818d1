// Changes an arrangement into the next one in dictionary order, with no long arithmetic.
//
// Each family raises the last number that can be raised, the *pivot*, by as little as it can, and
// makes all that follows as low as it can. There has to be a next arrangement.
import ../families/groupings
import ../rules/binomials
import ../rules/lists
import ../rules/reordering { falls_from, is_free, rises_from }
import ../rules/shapes { Shape, groups_in, is_later_twin }
import ../rules/starts { ends_highest }
import ./bursts { Burst }

part proofs/successors

// What a family has to know, beyond the arrangement, to find the next one.
pub type Stepper = orderings | selections(Size) | groupings(Groupings) | partitions(Partitions)

// True if this is one of the shape's arrangements, and the stepper is up to date with it.
pub spec fn Stepper.is_at(self, shape: Shape, arrangement: [Int]) -> Bool {
  shape.has(arrangement) and match self {
    :orderings => shape is :orderings(_)
    :selections(size) => shape == :selections(size, arrangement.size)
    :groupings(groupings) => shape == :groupings(groupings.sizes) and groupings.is_at(arrangement)
    :partitions(partitions) => partitions.is_for(shape) and partitions.is_at(arrangement)
  }
}

pub inline fn Stepper.advance(edit self, edit arrangement: [Int], shape: ProofOnly<Shape>) {
  proved require @is_at(shape, arrangement)
  claim @is_at(shape, arrangement) and shape.is_next(old arrangement, arrangement)

  match edit self {
    :orderings => next_ordering(edit arrangement, shape)
    :selections(size) => next_selection(size, edit arrangement)
    :groupings(groupings) => groupings.advance(edit arrangement)
    :partitions(partitions) => partitions.advance(edit arrangement, shape)
  }
}

// Plans a burst of the steps that follow this arrangement, and returns how many there are.
pub inline fn Stepper.plan(
  self,
  arrangement: [Int],
  edit burst: Burst,
  shape: ProofOnly<Shape>,
) -> Int {
  proved require @is_at(shape, arrangement)
  claim burst.covers(shape, arrangement, result)

  match self {
    :orderings => {
      tail = arrangement.last_items(bursts.tail_size)
      steps = burst.plan_tail_orderings(arrangement, shape)
      if steps == 0 and tail.first() == tail.last() {
        burst.plan_slide(arrangement, shape)
      } else {
        steps
      }
    }
    :selections(size) => burst.plan_selections(size, arrangement)
    :groupings(groupings) => {
      if groupings.has_free_tail(arrangement) {
        burst.plan_tail_orderings(arrangement, shape)
      } else {
        0
      }
    }
    :partitions(partitions) => {
      burst.plan_count(arrangement, partitions.highest_group(arrangement.size - 1))
    }
  }
}

// This works with or without repeated items.
fn next_ordering(edit ordering: [Int], shape: ProofOnly<Shape>) {
  proved require shape is :orderings(_) and shape.has(ordering)
  claim shape.is_next(old ordering, ordering)

  var pivot = ordering.size - 2
  while ordering[pivot] >= ordering[pivot + 1] {
    invariant falls_from(ordering, pivot + 1)

    pivot -= 1
  }

  var higher = ordering.size - 1
  while ordering[higher] <= ordering[pivot] { higher -= 1 }

  ordering.swap(pivot, higher)
  ordering[pivot + 1..].reverse()
  proof reordering.reordered_is_next(shape, old ordering, ordering, pivot)
}

fn next_selection(size: Size, edit selection: [Int]) {
  spec shape = Shape.selections(size, selection.size)
  proved require shape.has(selection)
  claim shape.is_next(old selection, selection)

  var pivot = selection.size - 1
  while selection[pivot] == size - selection.size + pivot {
    invariant every at in max(pivot + 1, 0)..selection.size {
      selection[at] == size - selection.size + at
    }

    pivot -= 1
  }

  selection[pivot] += 1
  for at in pivot + 1..selection.size { selection[at] = selection[at - 1] + 1 }

  proof binomials.raised_is_next(size, old selection, selection, pivot)
}

// `first_items` has the first item of each group in the current grouping. A burst may move one
// within the tail and not record that, but only if its group's next twin doesn't exist.
pub type Groupings { sizes: List<Int>, first_items: List<Int> }

spec fn Groupings.is_at(self, grouping: [Int]) -> Bool {
  (every size in @sizes { size >= 1 })
    and @first_items.size == @sizes.size
    and every group, item in @first_items {
      if is_later_twin(@sizes, group + 1) { is_first(grouping, 0, group, item) }
    }
}

// True if this is the group's first item, of those from `from` on.
spec fn is_first(grouping: [Int], from: Int, group: Int, item: Int) -> Bool {
  0 <= from <= item < grouping.size
    and grouping[item] == group
    and every earlier in from..item { grouping[earlier] != group }
}

pub fn for_groupings(sizes: [Int], grouping: [Int]) -> Stepper {
  claim if (every size in sizes { size >= 1 }) and Shape.groupings(sizes).has(grouping) {
    result.is_at(:groupings(sizes), grouping)
  }

  var first_items = List.filled(sizes.size, 0)
  for item, group in reverse grouping {
    invariant every other, first in first_items {
      if grouping[item..].has(other) { is_first(grouping, item, other, first) }
    }

    first_items[group] = item
  }

  :groupings(Groupings { sizes: copy sizes, first_items })
}

// A group can't begin before its earlier twin has.
inline fn Groupings.may_take(self, group: Int, item: Int) -> Bool {
  group == 0 or @first_items[group - 1] < item or not groupings.follows_twin(@sizes, group)
}

// Returns true if every ordering of the tail is a grouping too.
inline fn Groupings.has_free_tail(self, grouping: [Int]) -> Bool {
  start = grouping.size - bursts.tail_size
  start >= 0 and grouping[start..].all(group => @may_take(group, start))
}

fn Groupings.advance(edit self, edit grouping: [Int]) {
  spec shape = Shape.groupings(old @sizes)
  proved require shape.has(grouping) and @is_at(grouping)
  claim shape.is_next(old grouping, grouping) and @is_at(grouping) and @sizes == old @sizes

  // What follows a candidate is as high as it can be, so its neighbor is the highest group on
  // offer. If the candidate can't have that one, it's the candidate's own twin, and none is in
  // between.
  var pivot = grouping.size - 2
  while grouping[pivot] >= grouping[pivot + 1] or not @may_take(grouping[pivot + 1], pivot) {
    // Nothing after the candidate can be raised.
    invariant pivot < grouping.size - 1
      and (grouping.size < 2 or ends_highest(shape, grouping, pivot + 1))

    pivot -= 1
  }

  proof may_take_if_free(self, grouping, pivot)
  var higher = pivot + 1
  for item in pivot + 2..grouping.size {
    invariant pivot < higher < item and is_lowest_on_offer(shape, grouping, pivot, higher, item)

    group = grouping[item]
    if grouping[pivot] < group < grouping[higher] and @may_take(group, pivot) { higher = item }
  }

  grouping.swap(pivot, higher)
  grouping[pivot + 1..].sort()
  proof regrouped_is_next(@sizes, old grouping, grouping, pivot, higher)
  for item in reverse pivot..grouping.size {
    invariant @sizes == old @sizes and @first_items.size == @sizes.size
    invariant every group, first in @first_items {
      if (old @first_items)[group] >= pivot and grouping[item..].has(group) {
        is_first(grouping, item, group, first)
      } else {
        first == (old @first_items)[group]
      }
    }

    if @first_items[grouping[item]] >= pivot { @first_items[grouping[item]] = item }
  }
}

// `begun` has the number of groups that begin before each item of the current partition.
pub type Partitions { fewest: Size, most: Size, begun: List<Int> }

spec fn Partitions.is_for(self, shape: Shape) -> Bool {
  shape is :partitions(size, fewest, most) and @fewest == fewest and @most == min(most, size)
}

spec fn Partitions.is_at(self, partition: [Int]) -> Bool {
  @begun.size == partition.size
    and every item, groups in @begun { groups == groups_in(partition[..item]) }
}

pub fn for_partitions(fewest: Size, most: Size, partition: [Int]) -> Stepper {
  claim result is :partitions(made)
    and made.fewest == fewest
    and made.most == most
    and made.is_at(partition)

  var begun = List.filled(partition.size, 0)
  for item in 1..partition.size { begun[item] = max(begun[item - 1], partition[item - 1] + 1) }

  :partitions(Partitions { fewest, most, begun })
}

inline fn Partitions.highest_group(self, item: Int) -> Int { min(@begun[item], @most - 1) }

fn Partitions.advance(edit self, edit partition: [Int], shape: ProofOnly<Shape>) {
  proved require shape.has(partition) and @is_for(shape) and @is_at(partition)
  claim shape.is_next(old partition, partition) and @is_for(shape) and @is_at(partition)

  var pivot = partition.size - 1
  while partition[pivot] == @highest_group(pivot) {
    // Nothing after the candidate can be raised.
    invariant pivot < partition.size and ends_highest(shape, partition, pivot + 1)

    pivot -= 1
  }

  proof starts.arrangement_is_allowed(shape, partition, pivot)
  proof partition_starts(shape, partition, pivot)
  partition[pivot] += 1
  for item in pivot + 1..partition.size {
    invariant every done in 0..item { @begun[done] == groups_in(partition[..done]) }
    invariant starts_partition(shape, partition[..item])

    begun = max(@begun[item - 1], partition[item - 1] + 1)
    @begun[item] = begun

    // The last items each begin a group, if there wouldn't be enough otherwise.
    partition[item] = if begun + partition.size - item == @fewest { begun } else { 0 }
  }

  proof starts.raising_the_pivot(shape, old partition, partition, pivot)
}
