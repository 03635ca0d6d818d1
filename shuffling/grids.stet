// Shuffles the numbers below a total, by the recipe in README.md, which can't change.
//
// The numbers fill a grid row by row, and its last row is short or empty. Each round reflects every
// row, and then every column, about a point that's a hash of which one it is. That's a Feistel
// network, but no number ever leaves the grid, so none has to be tried again. A reflection undoes
// itself, so the way back is the same reflections in the opposite order.
import big { Nat }
import ../rules/recipe
import ./hashes { hash, mix, noise }

// A row's number is this short, so that a word taken modulo a column's height is close to uniform.
const max_row_bits = 32

pub type Grid {
  key: u64,
  rounds: Size,
  column_bits: Size,
  full_width: Nat,
  full_rows: Size,
  last_width: Nat,
}
  claim @full_width.value() == @exact().full_width()

pub spec fn Grid.exact(self) -> recipe.Grid {
  recipe.Grid {
    key: @key,
    rounds: @rounds,
    column_bits: @column_bits,
    full_rows: @full_rows,
    last_width: @last_width.value(),
  }
}

type Cell { row: Size, column: Nat }

spec fn Cell.exact(self) -> recipe.Cell { recipe.Cell { row: @row, column: @column.value() } }

pub fn Grid.new(seed: u64, total: Nat) -> Grid {
  claim result.exact() == recipe.grid(seed, total.value())

  bits = max(total.bit_length(), 1)
  column_bits = max(bits / 2, bits - max_row_bits)
  Grid {
    key: hash(mix(0, seed), total),
    // In a small grid, two numbers often stay in line through a round, so it takes more to mix.
    rounds: 4 + 32 / bits,
    column_bits,
    full_width: Nat.from_u64(1).shl(column_bits),
    full_rows: row_of(total, column_bits),
    last_width: total.low_bits(column_bits),
  }
}

pub fn Grid.index_at(self, position: Nat) -> Nat {
  spec start = @exact().cell_of(position.value())
  proved require @exact().has(start)
  claim result.value() == @exact().number_in(@exact().after(@rounds, start))

  var cell = @cell_of(position)
  for round in 0..@rounds {
    invariant cell.exact() == @exact().after(round, start) and @exact().has(cell.exact())

    proof recipe.reflections_undo_themselves(@exact(), round, cell.exact())
    cell.column = @reflect_row(round, cell)
    cell.row = @reflect_column(round, cell)
  }

  @number_in(cell)
}

pub fn Grid.position_of(self, index: Nat) -> Nat {
  spec end = @exact().cell_of(index.value())
  proved require @exact().has(end)
  claim result.value() == @exact().number_in(@exact().before(@rounds, end))

  var cell = @cell_of(index)
  for round in reverse 0..@rounds {
    invariant @exact().before(round, cell.exact()) == @exact().before(@rounds, end)
    invariant @exact().has(cell.exact())

    cell.row = @reflect_column(round, cell)
    cell.column = @reflect_row(round, cell)
  }

  @number_in(cell)
}

fn row_of(number: Nat, column_bits: Size) -> Size {
  Int(number.shr(column_bits).to_u64() else panic("the number is beyond the grid"))
}

fn Grid.cell_of(self, number: Nat) -> Cell {
  Cell { row: row_of(number, @column_bits), column: number.low_bits(@column_bits) }
}

fn Grid.number_in(self, cell: Cell) -> Nat {
  Nat.from_u64(u64(cell.row)).shl(@column_bits).add(cell.column)
}

// Returns the column that the cell moves to.
fn Grid.reflect_row(self, round: Size, cell: Cell) -> Nat {
  proved require @exact().has(cell.exact())
  claim result.value() == @exact().reflect_row(round, cell.exact()).column

  draw = noise(mix(mix(@key, u64(2 * round)), u64(cell.row)), @column_bits / 64 + 2)
  if cell.row < @full_rows {
    return reflect(cell.column, draw.low_bits(@column_bits), @full_width)
  }

  division = draw.div_rem(@last_width) else panic("the cell is in an empty row")
  reflect(cell.column, division.remainder, @last_width)
}

// Returns (sum - number) modulo `size`, which both have to be below.
fn reflect(number: Nat, sum: Nat, size: Nat) -> Nat {
  sum.checked_sub(number) else sum.add(size).checked_sub(number) else panic("it's beyond the row")
}

// Returns the row that the cell moves to.
fn Grid.reflect_column(self, round: Size, cell: Cell) -> Size {
  proved require @exact().has(cell.exact())
  claim result == @exact().reflect_column(round, cell.exact()).row

  height = @full_rows + Int(cell.column.compare(@last_width) < 0)
  sum = Int(hash(mix(@key, u64(2 * round + 1)), cell.column) % u64(height))
  if cell.row <= sum { sum - cell.row } else { sum + height - cell.row }
}
