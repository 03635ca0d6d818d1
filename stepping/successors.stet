// Changes an arrangement into the next one in dictionary order, with no long arithmetic.
//
// Each family raises the last number that can be raised, the *pivot*, by as little as it can, and
// makes all that follows as low as it can. There has to be a next arrangement.
import ../families/sized_groups
import ./bursts { Burst }

// What a family has to know, beyond the arrangement, to find the next one.
pub type Stepper = orderings | selections(Size) | groupings(Groupings) | partitions(Partitions)

pub inline fn Stepper.advance(edit self, edit arrangement: [Int]) {
  match edit self {
    :orderings => next_ordering(edit arrangement)
    :selections(size) => next_selection(size, edit arrangement)
    :groupings(groupings) => groupings.advance(edit arrangement)
    :partitions(partitions) => partitions.advance(edit arrangement)
  }
}

// Plans a burst of the steps that follow this arrangement, and returns how many there are.
pub inline fn Stepper.plan(self, arrangement: [Int], edit burst: Burst) -> Int {
  match self {
    :orderings => {
      tail = arrangement.last_items(bursts.tail_size)
      steps = burst.plan_tail_orderings(arrangement)
      if steps == 0 and tail.first() == tail.last() { burst.plan_slide(arrangement) } else { steps }
    }
    :selections(size) => burst.plan_selections(size, arrangement)
    :groupings(groupings) => {
      if groupings.has_free_tail(arrangement) { burst.plan_tail_orderings(arrangement) } else { 0 }
    }
    :partitions(partitions) => {
      burst.plan_count(arrangement, partitions.highest_group(arrangement.size - 1))
    }
  }
}

// This works with or without repeated items.
fn next_ordering(edit ordering: [Int]) {
  var pivot = ordering.size - 2
  while ordering[pivot] >= ordering[pivot + 1] { pivot -= 1 }
  var higher = ordering.size - 1
  while ordering[higher] <= ordering[pivot] { higher -= 1 }
  ordering.swap(pivot, higher)
  ordering[pivot + 1..].reverse()
}

fn next_selection(size: Size, edit selection: [Int]) {
  var pivot = selection.size - 1
  while selection[pivot] == size - selection.size + pivot { pivot -= 1 }
  selection[pivot] += 1
  for at in pivot + 1..selection.size { selection[at] = selection[at - 1] + 1 }
}

// `first_items` has the first item of each group in the current grouping. A burst may move one
// within the tail and not record that, but only if its group's next twin doesn't exist.
pub type Groupings { sizes: List<Int>, first_items: List<Int> }

pub fn for_groupings(sizes: [Int], grouping: [Int]) -> Stepper {
  var first_items = List.filled(sizes.size, 0)
  for item, group in reverse grouping { first_items[group] = item }
  :groupings(Groupings { sizes: copy sizes, first_items })
}

// A group can't begin before its earlier twin has.
inline fn Groupings.may_take(self, group: Int, item: Int) -> Bool {
  group == 0 or @first_items[group - 1] < item or not sized_groups.follows_twin(@sizes, group)
}

// Returns true if every ordering of the tail is a grouping too.
inline fn Groupings.has_free_tail(self, grouping: [Int]) -> Bool {
  start = grouping.size - bursts.tail_size
  start >= 0 and grouping[start..].all(group => @may_take(group, start))
}

fn Groupings.advance(edit self, edit grouping: [Int]) {
  // What follows a candidate is as high as it can be, so its neighbor is the highest group on
  // offer. If the candidate can't have that one, it's the candidate's own twin, and none is in
  // between.
  var pivot = grouping.size - 2
  while grouping[pivot] >= grouping[pivot + 1] or not @may_take(grouping[pivot + 1], pivot) {
    pivot -= 1
  }

  var higher = pivot + 1
  for item in pivot + 2..grouping.size {
    group = grouping[item]
    if grouping[pivot] < group < grouping[higher] and @may_take(group, pivot) { higher = item }
  }

  grouping.swap(pivot, higher)
  grouping[pivot + 1..].sort()
  for item in reverse pivot..grouping.size {
    if @first_items[grouping[item]] >= pivot { @first_items[grouping[item]] = item }
  }
}

// `begun` has the number of groups that begin before each item of the current partition.
pub type Partitions { fewest: Size, most: Size, begun: List<Int> }

pub fn for_partitions(fewest: Size, most: Size, partition: [Int]) -> Stepper {
  var begun = List.filled(partition.size, 0)
  for item in 1..partition.size { begun[item] = max(begun[item - 1], partition[item - 1] + 1) }
  :partitions(Partitions { fewest, most, begun })
}

inline fn Partitions.highest_group(self, item: Int) -> Int { min(@begun[item], @most - 1) }

fn Partitions.advance(edit self, edit partition: [Int]) {
  var pivot = partition.size - 1
  while partition[pivot] == @highest_group(pivot) { pivot -= 1 }
  partition[pivot] += 1
  for item in pivot + 1..partition.size {
    begun = max(@begun[item - 1], partition[item - 1] + 1)
    @begun[item] = begun

    // The last items each begin a group, if there wouldn't be enough otherwise.
    partition[item] = if begun + partition.size - item == @fewest { begun } else { 0 }
  }
}
