// Divisions into groups of any sizes. A partition lists each item's group, and the groups are
// numbered in the order of their first items.
//
// No small fraction links the counts in partitions/ways.stet, so they come from a table. A whole
// table can take gigabytes. But a *leap* places several items with just the level that it ends on,
// and of most levels only the counts that typical partitions need are kept. For any other
// partition, they're worked out again from one of a few whole levels.
import big { Nat }
import ../counting/digits { Row, lane_numbers, lanes, to_int }
import ../counting/radix { Radix }
import ../rules/shapes { Shape, groups_in }
import ./partitions/typical { Typical }
import ./partitions/ways { Level, Rough, Sweep }

// This trades memory for time, and is no limit on a space: the whole levels are always kept.
pub const default_table_bytes = 32 << 20

const whole_levels = 6

// The levels are in order from no items left. Once all `most` groups have begun, the rest of a
// partition is just a number in that base. That takes at least `most` items, so `base` only has
// places for the others.
pub type PartitionTable {
  size: Size,
  pub readonly fewest: Size,
  pub readonly most: Size,
  pub readonly total: Nat,
  levels: List<Level>,
  base: Radix,
}

// Returns how many items a leap can place. The ways to do that have to fit in a multiplier.
inline fn longest_leap(begun: Size) -> Size {
  claim result >= 1

  var length = 1, prefixes = F64(begun + 1)
  while length < lanes {
    prefixes *= F64(begun + length + 1)
    if prefixes > F64(digits.max_multiplier) { break }
    length += 1
  }

  length
}

pub fn PartitionTable.new(
  size: Size,
  fewest: Size,
  most_asked: Size,
  table_bytes: Size,
) -> PartitionTable {
  claim result.fewest == fewest and result.most == min(most_asked, size)

  most = min(most_asked, size)

  // If there are no partitions, nothing is ever ranked or unranked, so it needs no counts, and a
  // base with no places.
  if fewest > most or (most == 0 and size > 0) {
    base = Radix(places: 0, first: 1, fall: 0)
    return PartitionTable { size, fewest, most, total: Nat.zero(), levels: [], base }
  }

  typical = Typical(size, fewest, most)
  var sweep = Sweep(fewest, most), levels = List<Level>(), next_whole = 0, bytes = 0
  while sweep.left < size {
    decreases size - sweep.left

    placed = size - sweep.left
    length = min(longest_leap((typical.groups_after(placed) else (most, most)).1), placed)
    if sweep.left >= next_whole {
      levels.push(sweep.level(0, min(placed, most)))
      next_whole += size.ceil_div(whole_levels)
    } else if bytes < table_bytes and typical.groups_after(placed - length) is some((low, high)) {
      level = sweep.level(low, min(high + length - 1, most))
      bytes += bytes_in(level)
      if bytes <= table_bytes { levels.push(level) }
    }

    for added in 0..length {
      invariant sweep.left == size - placed + added

      sweep.add_item(size - sweep.left - 1)
    }
  }

  total = digits.to_nat(sweep.counts[0])
  base = Radix(places: size - most, first: max(most, 1), fall: 0)
  PartitionTable { size, fewest, most, total, levels, base }
}

fn bytes_in(level: Level) -> Int { 8 * level.counts.size + 16 * level.rough.size }

pub fn PartitionTable.has(self, partition: [Int]) -> Bool {
  claim result == Shape.partitions(partition.size, @fewest, @most).has(partition)

  var begun = 0
  for at, group in partition {
    invariant begun == groups_in(partition[..at]) and begun <= at

    if not (0 <= group <= begun) { return false }
    begun = max(begun, group + 1)
  }

  @fewest <= begun <= @most
}

// A leap places the items from `start` up to `end`, when `begun` groups have begun.
data Leap { start: Size, end: Size, begun: Size }

// A partition that comes before another has an item that joins a group where they first differ. So
// a leap never needs the count in which all of its items begin one.
inline fn PartitionTable.last_count_for(self, leap: Leap) -> Size {
  min(leap.begun + leap.end - leap.start - 1, @most)
}

// Leaps through the items until all the groups have begun, and returns how many it has placed.
// `try_leap` returns how many groups have then begun, or none to ask for one item at a time.
inline fn PartitionTable.place_items(self, try_leap: fn(Leap, Level) -> Size?) -> Size {
  var placed = 0, begun = 0, nearer = List<Level>()
  for kept in reverse @levels {
    while placed < @size - kept.left {
      if begun == @most { return placed }
      level = nearer.last() else kept
      leap = Leap { start: placed, end: @size - level.left, begun }
      if begun < level.first or @last_count_for(leap) >= level.first + level.rough.size { break }

      if leap.end - placed <= longest_leap(begun) and try_leap(leap, level) is some(groups) {
        (placed, begun) = (leap.end, groups)
        nearer.pop()
      } else {
        more = @levels_within(leap, level)
        nearer.append(more)
      }
    }
  }

  placed
}

// A leap is cut into at most about this many parts at once, which bounds the memory that it takes.
const max_parts = 16

// With fewer groups than this after so many items, the rest couldn't begin enough.
inline fn PartitionTable.fewest_after(self, placed: Size) -> Int { @fewest - (@size - placed) }

// Returns the levels that cut a leap into shorter ones, with the nearest last.
fn PartitionTable.levels_within(self, leap: Leap, level: Level) -> List<Level> {
  length = leap.end - leap.start
  spacing = if length <= longest_leap(leap.begun) {
    1
  } else {
    max(longest_leap(leap.begun + length), length / max_parts)
  }

  var sweep = level.sweep(@fewest, leap.begun, @last_count_for(leap)), levels = List<Level>()
  for end in reverse leap.start + spacing..leap.end {
    last = @last_count_for(Leap { ..leap, end })
    sweep.add_item(last)
    if (end - leap.start) % spacing == 0 {
      levels.push(sweep.level(max(leap.begun, @fewest_after(end - spacing)), last))
    }
  }

  levels
}

// Adds sign * the number of partitions that first differ from this one in the leap, and come before
// it. Returns how many groups have begun after the leap.
inline fn PartitionTable.add_earlier(
  self,
  edit sum: [F64],
  sign: F64,
  partition: [Int],
  leap: Leap,
  level: Level,
) -> Size {
  // earlier[n] counts the earlier ways to place the leap's items so far that begin n groups.
  var earlier = [0.0; lanes], groups = [0.0; lanes], begun = leap.begun
  for lane in 0..lanes { groups[lane] = F64(leap.begun) + lane_numbers[lane] }
  for group in partition[leap.start..leap.end] {
    var next = [0.0; lanes]
    (own_groups, passed_over) = (F64(begun), sign * F64(group))
    for lane in 0..lanes {
      next[lane] = if lane == 0 { 0.0 } else { earlier[lane - 1] }
    }

    for lane in 0..lanes {
      added = if groups[lane] == own_groups { passed_over } else { 0.0 }
      earlier[lane] = earlier[lane].mul_add(groups[lane], added) + next[lane]
    }

    begun = max(begun, group + 1)
  }

  counts = level.counts[(leap.begun - level.first) * level.size..]
  factors = copy earlier
  digits.add_multiples(
    edit sum,
    counts,
    level.size,
    factors[..@last_count_for(leap) + 1 - leap.begun],
  )
  begun
}

pub simd fn PartitionTable.rank(self, partition: [Int]) -> Nat {
  var index = digits.zero(digits.size_for(@total.bit_length()))
  placed = @place_items((leap, level) => @add_earlier(edit index, 1.0, partition, leap, level))
  head = digits.to_nat(index)
  if placed == @size { head } else { head.add(@base.value(partition[@most..], placed - @most)) }
}

pub simd fn PartitionTable.unrank(self, index: Nat) -> List<Int> {
  var partition = List.filled(@size, 0)
  var offset = digits.from_limbs(index.limbs, digits.size_for(@total.bit_length()))
  var rough = Rough.of(offset)
  placed = @place_items((leap, level) => {
    @guess(edit partition, rough, leap, level)
    edit rest = offset.first_items((rough.used + 1).round_up(lanes))
    var begun = @add_earlier(edit rest, -1.0, partition, leap, level)
    rough = Rough.of(rest)

    // If the guess was too high, it's nearly always just the last item that was.
    while rough.fraction < 0.0 {
      decreases partition[leap.end - 1]

      _ = @add_earlier(edit rest, 1.0, partition, leap, level)
      rough = Rough.of(rest)
      if partition[leap.end - 1] <= 0 { return none }
      partition[leap.end - 1] -= 1
      begun = @add_earlier(edit rest, -1.0, partition, leap, level)
      rough = Rough.of(rest)
    }

    begun
  })

  is_used_up = rough.used == 0 or @place_rest(edit partition, placed, digits.to_nat(offset))
  if not is_used_up { panic("a guess came before the right partition") }
  partition
}

// Writes the offset's figures after the items that are placed. Returns false if they don't fit.
fn PartitionTable.place_rest(self, edit partition: [Int], placed: Size, offset: Nat) -> Bool {
  if offset.compare(@base.total) >= 0 { return false }
  head = copy partition[@most..placed]
  @base.expand(offset, edit partition[@most..])
  fits = partition[@most..placed].all(figure => figure == 0)
  partition[@most..placed].copy_from(head)
  fits
}

// The offset is raised by this, which makes up for 32 roundings. A guess has at most 20: eight in
// a count, two in the offset, eight as counts are taken from that, and two in finding a group.
const nudge = 1.0 + 1.0 / F64(1 << 48)

// Writes groups for the leap's items from rounded counts. They never come before the right ones.
inline fn PartitionTable.guess(
  self,
  edit partition: [Int],
  offset: Rough,
  leap: Leap,
  level: Level,
) {
  // after[i][n] is the number of ways to finish after the leap's item i, if n more groups have
  // begun.
  var after = [[0.0; lanes]; lanes]
  length = leap.end - leap.start
  for at, count in level.rough[leap.begun - level.first..@last_count_for(leap) + 1 - level.first] {
    after[length - 1][at] = count.over_base_to(offset.used)
  }

  var counts: Row = copy after[length - 1]
  for item in reverse 0..length - 1 {
    var next = [0.0; lanes]
    for lane in 0..lanes {
      next[lane] = if lane == lanes - 1 { 0.0 } else { counts[lane + 1] }
    }

    for lane in 0..lanes {
      counts[lane] = counts[lane].mul_add(F64(leap.begun) + lane_numbers[lane], next[lane])
    }

    after[item] = counts
  }

  var rest = offset.fraction * nudge, begun = leap.begun
  for item, edit group in partition[leap.start..leap.end] {
    per_group = after[item][begun - leap.begun]
    group = min(begun, @most - 1)
    if rest < F64(group) * per_group { group = to_int(rest / per_group) }
    begun = max(begun, group + 1)

    // A quotient that was rounded up to a whole number leaves the guess at that group's start.
    rest = per_group.mul_add(-F64(group), rest)
    if rest < 0.0 { rest = 0.0 }
  }
}
