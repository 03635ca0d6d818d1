// Divisions into groups of any sizes. A partition lists each item's group, and the groups are
// numbered in the order of their first items.
//
// Let ways(m, j) count the ways to place the last m items once j groups have begun. The next item
// joins one of those groups or begins another, so
//
//     ways(m, j) = j * ways(m - 1, j) + ways(m - 1, j + 1)
//
// No small fraction links these counts, so they come from a table. A whole table can take
// gigabytes, so only some columns are kept. The equation, solved for its last term, gives the ones
// between.
import big { Nat }
import ../counting/words

// This trades memory for time, and is no limit on a space: the first column is always kept.
pub const default_table_bytes = 32 << 20

type Column = List<List<u64>>

// columns[j][m] is ways(m, j), or columns[j] is empty if it wasn't kept.
pub type Table {
  size: Size,
  pub readonly fewest: Size,
  pub readonly most: Size,
  columns: List<Column>,
}

pub fn Table.new(size: Size, fewest: Size, most_asked: Size, table_bytes: Size) -> Table {
  most = min(most_asked, size)
  var columns = List<Column>.filled(most + 1, []), stride = 1, kept_bytes = 0
  var column = List<List<u64>>.filled(size - most, [])
  for begun in reverse 0..=most {
    column.insert(0, if begun >= fewest { [1] } else { [] })
    for left in 1..column.size {
      words.add_multiple(edit column[left], column[left - 1], begun)
    }

    if begun % stride != 0 { continue }

    kept_bytes += bytes_in(column)
    columns[begun] = column
    while kept_bytes > table_bytes and stride <= most {
      for dropped in stride..=most by 2 * stride { kept_bytes -= bytes_in(columns[dropped].take()) }
      stride *= 2
    }
  }

  Table { size, fewest, most, columns }
}

fn bytes_in(column: Column) -> Int { column.sum(count => 24 + 8 * count.size) }

pub fn Table.total(self) -> Nat { Nat { limbs: @columns[0][@size] } }

pub fn Table.has(self, partition: [Int]) -> Bool {
  var begun = 0
  for group in partition {
    if not (0 <= group <= begun) { return false }
    begun = max(begun, group + 1)
  }

  @fewest <= begun <= @most
}

// Places the items in turn. `choose` is given an item, the number of groups that have begun, and
// how many partitions follow from joining any one of them, and returns the item's group.
inline fn Table.place_items(self, choose: fn(Int, Int, [u64]) -> Int) {
  // The row holds ways(left, j), for each j from the kept column `start` up to `begun`.
  var row: List<List<u64>> = [@columns[0][@size]], start = 0, begun = 0
  for item in 0..@size {
    row.insert(0, @columns[start][@size - 1 - item])
    for at in 1..row.size {
      words.subtract_multiple(edit row[at], row[at - 1], start + at - 1)
    }

    if choose(item, begun, row[begun - start]) < begun {
      row.pop()
      continue
    }

    begun += 1
    if not @columns[begun].is_empty() {
      row.remove_range(0, begun - start)
      start = begun
    }
  }
}

pub fn Table.rank(self, partition: [Int]) -> Nat {
  var index = List<u64>()
  @place_items((item, _, per_group) => {
    words.add_multiple(edit index, per_group, partition[item])
    partition[item]
  })

  Nat { limbs: index }
}

pub fn Table.unrank(self, index: Nat) -> List<Int> {
  var partition = List<Int>(), offset = copy index.limbs
  @place_items((_, begun, per_group) => {
    // Find the highest group for which group * per_group is at most the offset.
    var group = 0, too_high = begun + 1
    while too_high - group > 1 {
      middle = (group + too_high) / 2
      if words.is_product_less(offset, 1, per_group, middle) {
        too_high = middle
      } else {
        group = middle
      }
    }

    words.subtract_multiple(edit offset, per_group, group)
    partition.push(group)
    group
  })

  partition
}
