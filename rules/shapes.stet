// What the claims mean by an arrangement. These definitions follow README.md, and never run.

// An ordering has counts[k] copies of each k, and a grouping's sizes are in rising order.
pub spec type Shape =
  | orderings([Int])
  | selections(Int, Int)
  | groupings([Int])
  | partitions(Int, Int, Int)

// The counts for orderings of distinct items.
pub spec fn ones(size: Int) -> [Int] {
  claim result.size == max(size, 0) and result.sum() == result.size
  claim every count in result { count == 1 }

  if size <= 0 { [] } else { ones(size - 1) + [1] }
}

// How many numbers an arrangement has.
pub spec fn Shape.length(self) -> Int {
  match self {
    :orderings(counts) | :groupings(counts) => counts.sum()
    :selections(_, chosen) => chosen
    :partitions(size, _, _) => size
  }
}

// An arrangement's numbers are all below this.
pub spec fn Shape.base(self) -> Int {
  match self {
    :orderings(counts) | :groupings(counts) => counts.size
    :selections(size, _) | :partitions(size, _, _) => size
  }
}

pub spec fn Shape.has(self, list: [Int]) -> Bool {
  list.size == @length() and are_below(list, @base()) and match self {
    :orderings(counts) => has_counts(list, counts)
    :selections(_, _) => is_rising(list)
    :groupings(sizes) => has_counts(list, sizes) and twins_begin_in_order(list, sizes)
    :partitions(_, fewest, most) =>
      groups_begin_in_order(list) and fewest <= groups_in(list) <= most
  }
}

pub spec fn are_below(list: [Int], end: Int) -> Bool {
  every number in list { 0 <= number < end }
}

pub spec fn has_counts(list: [Int], counts: [Int]) -> Bool {
  every kind, count in counts { list.count_of(kind) == count }
}

pub spec fn is_rising(list: [Int]) -> Bool {
  every at in 1..list.size { list[at - 1] < list[at] }
}

// True if this group has the same size as the one before it.
pub spec fn is_later_twin(sizes: [Int], group: Int) -> Bool {
  0 < group < sizes.size and sizes[group - 1] == sizes[group]
}

pub spec fn twins_begin_in_order(list: [Int], sizes: [Int]) -> Bool {
  every at, group in list {
    if is_later_twin(sizes, group) { list[..at].has(group - 1) }
  }
}

// Each item joins a group that has begun, or begins the next one.
pub spec fn groups_begin_in_order(list: [Int]) -> Bool {
  every at, group in list { group <= groups_in(list[..at]) }
}

// One more than the highest group's number.
pub spec fn groups_in(list: [Int]) -> Int {
  claim result >= 0

  last = list.last() else return 0
  max(groups_in(list[..list.size - 1]), last + 1)
}

// Counts the arrangements that begin with these numbers, by trying every way to go on. So
// `count([])` counts each arrangement once.
pub spec fn Shape.count(self, start: [Int]) -> Int {
  claim result >= 0
  decreases (max(@length() - start.size, 0), 1, 0)

  if start.size >= @length() { Int(@has(start)) } else { @count_below(start, @base()) }
}

// Counts those that begin with `start`, and then have a number below `end`.
pub spec fn Shape.count_below(self, start: [Int], end: Int) -> Int {
  claim result >= 0
  decreases (max(@length() - start.size, 0), 0, max(end, 0))

  if end <= 0 or start.size >= @length() { return 0 }
  @count_below(start, end - 1) + @count(start + [end - 1])
}

// Counts the arrangements that come before this list in dictionary order, by where they first
// differ from it. A list that's only the start of some arrangements comes just before them.
pub spec fn Shape.index_of(self, list: [Int]) -> Int {
  claim result >= 0

  last = list.last() else return 0
  start = list[..list.size - 1]
  @index_of(start) + @count_below(start, last)
}

// True if this list is the arrangement at this index.
pub spec fn Shape.is_at(self, list: [Int], index: Int) -> Bool {
  @has(list) and @index_of(list) == index
}

pub spec fn Shape.is_next(self, before: [Int], after: [Int]) -> Bool {
  @is_at(after, @index_of(before) + 1)
}
