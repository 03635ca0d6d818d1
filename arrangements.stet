// Converts permutations, selections and groupings to and from their exact places in order.
//
// Every arrangement is a list of numbers. A Space holds all the arrangements of one shape, in
// dictionary order, and gives them the indexes from 0 up to but not including its total. A
// Shuffle holds the same arrangements in a seeded order, at as many positions.

pub module

import big { Nat }
import ./counting/paths { Paths }
import ./counting/radix { Radix }
import ./counting/ranges
import ./counting/saving
import ./families/bag_paths
import ./families/bags { Bag }
import ./families/groupings
import ./families/orderings
import ./families/partitions
import ./families/repeats
import ./families/selections { Selections }
import ./families/two_kinds { TwoKinds }
import ./items/groups
import ./items/kinds
import ./rules/binomials
import ./rules/bounds
import ./rules/listing
import ./rules/shapes
import ./shuffling/shuffles
import ./stepping/successors
import ./stepping/walks

type Family =
  | orderings(Radix)
  | repeats(List<Int>, Paths<Bag>)
  | two_kinds(TwoKinds)
  | selections(Selections)
  | groupings(List<Int>, Paths<Bag>)
  | partitions(partitions.PartitionTable)

spec fn Family.is_for(self, shape: Shape, total: Nat) -> Bool {
  match self {
    :orderings(base) => shape == :orderings(shapes.ones(base.places))
      and orderings.is_base_for(base, base.places)
      and total == base.total
    :repeats(counts, all) =>
      shape == :orderings(counts) and all.shape() == shape and all.total == total
    :two_kinds(two) => shape == two.shape() and total == two.places.total
    :selections(all) => shape == all.shape() and total == all.total
    :groupings(sizes, all) => shape == :groupings(sizes)
      and all.shape() == shape
      and all.total == total
      and every size in sizes { size >= 1 }
    :partitions(counts) => {
      shape is :partitions(size, fewest, most)
        and counts.fewest == fewest
        and counts.most == min(most, size)
    }
  }
}

// Says which lists are arrangements, for claims.
pub type Shape = shapes.Shape

// All the arrangements of one shape. Each is a list of `length` numbers.
pub type Space {
  family: Family,
  pub readonly shape: ProofOnly<Shape>,
  pub readonly length: Size,
  pub readonly total: Nat,
}
  claim @length == @shape.length() and @family.is_for(@shape, @total)
  // The total counts each arrangement once. That's only tested for partitions.
  claim @shape is :partitions(_, _, _) or @total.value() == @shape.count([])

// True if `rank` and `unrank` are proved for this space. Each function that makes one says when.
pub spec fn Space.is_proved(self) -> Bool {
  match @family {
    :orderings(base) => orderings.is_proved(base)
    :two_kinds(two) => two.places.is_proved()
    :selections(all) => all.is_proved()
    :repeats(_, all) | :groupings(_, all) => all.is_proved()
    :partitions(_) => false
  }
}

spec fn is_small_bag(counts: [Int], total: Nat) -> Bool {
  1 <= counts.size <= 8 and counts.sum() <= Size.max_items() and bounds.is_short(total.value())
}

// The indexes or positions from `start` up to but not including `end`.
pub type Range = ranges.Range

// An index or a position to save. A plain Nat only reads back from JSON up to 5,000 digits.
pub type LongNat = saving.LongNat

// A Range to save, whose ends read back from JSON at any length.
pub type LongRange = saving.LongRange

// Goes through a range's arrangements in order. See `Space.walk`.
pub type Walk = walks.Walk

// A space's arrangements in a shuffled order. See `Space.shuffle`.
pub type Shuffle = shuffles.Shuffle

// Goes through a range of a shuffle's positions. See `Shuffle.walk`.
pub type ShuffledWalk = shuffles.ShuffledWalk

// Numbers a caller's own items, giving equal ones the same number, for `orderings_with_repeats`.
pub type Kinds<T: Owned + Ordered + Equal + Copy> = kinds.Kinds<T>

// An index, or a position in a shuffle, isn't below the space's total.
pub data IndexOutOfRange {}

IndexOutOfRange is Shown {
  fn text(self) -> Text { "the index isn't below the total number of arrangements" }
}

// The list isn't one of the space's arrangements.
pub data NotAnArrangement {}

NotAnArrangement is Shown {
  fn text(self) -> Text { "the list isn't one of the arrangements" }
}

// The orderings of the items 0 to size - 1. For 3, they run from [0, 1, 2] to [2, 1, 0].
pub fn orderings(size: Size) -> Space {
  claim result.shape == :orderings(shapes.ones(size))
  claim if 1 <= size <= 64 { result.is_proved() }

  base = orderings.factorial_base(size)
  Space {
    shape: proof_only(:orderings(shapes.ones(size))),
    length: size,
    total: base.total,
    family: :orderings(base),
  }
}

// The orderings of counts[0] zeros, counts[1] ones, and so on. For [2, 1], they're [0, 0, 1],
// [0, 1, 0] and [1, 0, 0].
pub fn orderings_with_repeats(counts: [Int]) -> Space {
  require counts.all(count => count >= 0)
  claim result.shape == :orderings(counts)
  claim if counts.size != 2 and is_small_bag(counts, result.total) { result.is_proved() }
  claim if counts is [zeros, ones] and bounds.is_modest(zeros + ones, min(zeros, ones)) {
    result.is_proved()
  }

  spec shape = Shape.orderings(counts)
  if counts is [zeros, ones] {
    two = TwoKinds(zeros, ones)
    return Space {
      shape: proof_only(shape),
      length: zeros + ones,
      total: two.places.total,
      family: :two_kinds(two),
    }
  }

  (copies, all) = bag_paths.paths_for(counts, has_twins: false)
  Space {
    shape: proof_only(shape),
    length: counts.sum(),
    total: all.total,
    family: :repeats(copies, all),
  }
}

// The ways to choose `chosen` of the items 0 to size - 1. Each lists its items in rising order, so
// for 2 of 3, they're [0, 1], [0, 2] and [1, 2].
pub fn selections(size: Size, chosen: Size) -> Space {
  claim result.shape == :selections(size, chosen)
  claim if bounds.is_modest(size, chosen) { result.is_proved() }

  proof binomials.count_is_binomial(size, chosen, [])
  all = Selections(size, chosen)
  Space {
    shape: proof_only(:selections(size, chosen)),
    length: chosen,
    total: all.total,
    family: :selections(all),
  }
}

// The ways to divide items into unnamed groups of these sizes. Each lists the group of item 0, then
// of item 1, and so on. Groups are numbered from the smallest up, and those of one size in the
// order of their first items. For [2, 2], they're [0, 0, 1, 1], [0, 1, 0, 1] and [0, 1, 1, 0].
pub fn groupings(sizes: [Int]) -> Space {
  require sizes.all(size => size >= 1)
  claim result.shape == :groupings(sizes.sorted())
  claim if is_small_bag(sizes, result.total) { result.is_proved() }

  (rising, all) = bag_paths.paths_for(sizes, has_twins: true)
  Space {
    shape: proof_only(:groupings(rising)),
    length: rising.sum(),
    total: all.total,
    family: :groupings(rising, all),
  }
}

// The ways to divide the items 0 to size - 1 into `fewest` to `most` unnamed groups, of any sizes.
// Each lists the group of item 0, then of item 1, and so on. Groups are numbered in the order of
// their first items. For 3 items in 2 groups, they're [0, 0, 1], [0, 1, 0] and [0, 1, 1].
pub fn partitions(size: Size, fewest: Size, most: Size) -> Space {
  claim result.shape == :partitions(size, fewest, most)

  counts = partitions.PartitionTable(size, fewest, most, partitions.default_table_bytes)
  Space {
    shape: proof_only(:partitions(size, fewest, most)),
    length: size,
    total: counts.total,
    family: :partitions(counts),
  }
}

// Returns true if the list is one of this space's arrangements.
pub fn Space.has(self, arrangement: [Int]) -> Bool {
  claim result == @shape.has(arrangement)
  claim never panics
  claim terminates

  arrangement.size == @length and match @family {
    :orderings(_) => orderings.has(arrangement)
    :repeats(counts, _) => repeats.has(counts, arrangement)
    :two_kinds(two) => two.has(arrangement)
    :selections(all) => selections.has(all.size, arrangement)
    :groupings(sizes, _) => groupings.has(sizes, arrangement)
    :partitions(counts) => counts.has(arrangement)
  }
}

// Rewrites an arrangement in the one form that `rank` accepts. A selection's items may be in any
// order, and the groups of a grouping or a partition may have any numbers as their names.
pub fn Space.normalize(self, arrangement: [Int]) -> List<Int> {
  match @family {
    :orderings(_) | :repeats(_, _) | :two_kinds(_) => copy arrangement
    :selections(_) => arrangement.sorted()
    :groupings(_, _) => groups.numbered(groups.by_name(arrangement).sorted_by(group => group.size))
    :partitions(_) => groups.numbered(groups.by_name(arrangement))
  }
}

// Returns the arrangement's index, which is the number of arrangements that come before it.
pub fn Space.rank(self, arrangement: [Int]) -> Nat fails NotAnArrangement {
  claim fails == not @shape.has(arrangement)
  claim if succeeds and @is_proved() { result.value() == @shape.index_of(arrangement) }

  if not @has(arrangement) { fail NotAnArrangement {} }
  match @family {
    :orderings(base) => orderings.rank(base, arrangement)
    :repeats(_, all) | :groupings(_, all) => all.rank(arrangement)
    :two_kinds(two) => two.rank(arrangement)
    :selections(all) => all.rank(arrangement)
    :partitions(counts) => counts.rank(arrangement)
  }
}

// Returns the arrangement at an index.
pub fn Space.unrank(self, index: Nat) -> List<Int> fails IndexOutOfRange {
  claim fails == (index.value() >= @total.value())
  claim if succeeds and @is_proved() { @shape.is_at(result, index.value()) }

  if index.compare(@total) >= 0 { fail IndexOutOfRange {} }
  match @family {
    :orderings(base) => orderings.unrank(base, @length, index)
    :repeats(_, all) | :groupings(_, all) => all.unrank(index)
    :two_kinds(two) => two.unrank(index)
    :selections(all) => all.unrank(index)
    :partitions(counts) => counts.unrank(index)
  }
}

fn Space.indexes(self) -> Range { Range { start: Nat.zero(), end: @total } }

// Returns one of the ranges of `split(parts)`, counting from 0, without working out the others.
pub fn Space.share(self, part: Size, parts: Size) -> Range {
  require part < parts
  claim never panics except ["deep recursion"]
  claim terminates
  claim result.start.value() == ranges.boundary(@total.value(), part, parts)
  claim result.end.value() == ranges.boundary(@total.value(), part + 1, parts)

  @indexes().share(part, parts)
}

// Cuts the indexes into `parts` ranges, in order. If there are more parts than arrangements, some
// of the ranges are empty.
pub fn Space.split(self, parts: Size) -> List<Range> {
  require parts >= 1
  claim result.size == parts
  claim every part, range in result { range == @share(part, parts) }
  claim ranges.is_even_split(result, 0, @total.value())

  @indexes().split(parts)
}

// Starts a walk through the range's arrangements. That costs one unrank, and each step after it
// only rewrites the end of the list.
//
//     var walk = space.walk(range)
//     while walk.advance() { try_out(walk.current) }
pub fn Space.walk(self, range: Range) -> Walk fails IndexOutOfRange {
  claim fails == (range.end.value() > @total.value())
  claim if succeeds {
    result.shape == @shape
      and result.left() == range.exact_size()
      and result.end_index() == range.end.value()
  }

  claim if succeeds and @is_proved() and range.exact_size() > 0 {
    result.upcoming() == range.start.value()
  }

  if range.end.compare(@total) > 0 { fail IndexOutOfRange {} }
  is_empty = range.start.compare(range.end) == 0
  first = if is_empty { [] } else { @unrank(range.start) }

  // Not every unrank is proved, and the steps are only right if they start from an arrangement.
  if not is_empty and not @has(first) { panic("unrank didn't give an arrangement") }
  stepper: successors.Stepper = match @family {
    :orderings(_) | :repeats(_, _) | :two_kinds(_) => :orderings
    :selections(all) => :selections(all.size)
    :groupings(sizes, _) => successors.for_groupings(sizes, first)
    :partitions(counts) => successors.for_partitions(counts.fewest, counts.most, first)
  }

  walks.over(@shape, range, stepper, first)
}

// Puts the arrangements in a well mixed order, which depends only on the seed and the total. It
// lists none of them, and borrows the space, so it's quick however large that is.
pub fn Space.shuffle(self, seed: u64) -> Shuffle {
  claim identical(result.space, self) and result.seed == seed and result.listed.is_empty()

  shuffles.of(self, seed)
}

// Makes a shuffle whose first positions hold these indexes, in this order. All the others follow,
// in the order that `shuffle(seed)` has them. An index that's listed again keeps its first place.
pub fn Space.shuffle_starting_with(self, seed: u64, indexes: [Nat]) -> Shuffle
    fails IndexOutOfRange {
  from self
  claim fails == any index in indexes { index.value() >= @total.value() }
  claim if succeeds {
    identical(result.space, self)
      and result.seed == seed
      and result.listed == listing.without_repeats(indexes)
  }

  shuffles.starting_with(self, seed, indexes)
}

// Returns the items of each group from 0 to the largest in the list, with group g at place g. For
// [2, 0, 2], that's [[1], [], [0, 2]].
pub fn members(arrangement: [Int]) -> List<List<Int>> {
  require arrangement.all(group => group >= 0)
  claim result.size == (arrangement.max() else -1) + 1

  // An item is among a group's members exactly when the list has that group for it.
  claim every group, items in result {
    every item: Int { items.has(item) == (arrangement.get(item) == group) }
  }

  claim every items in result { shapes.is_rising(items) }

  groups.by_number(arrangement)
}
