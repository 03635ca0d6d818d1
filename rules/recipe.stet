// The shuffle's recipe, in exact numbers. These definitions follow README.md, and never run.
import big { bit_size, place_value, power }
import ../shuffling/hashes

part proofs/recipe

pub spec fn mix(seed: u64, n: Int) -> u64 { hashes.mix(seed, u64(n.floor_mod(1 << 64))) }

pub spec fn hash(seed: u64, number: Int) -> u64 {
  decreases max(number, 0)

  if number <= 0 { seed } else { hash(mix(seed, number), number / (1 << 64)) }
}

pub spec fn noise(seed: u64, words: Int) -> Int {
  claim result >= 0

  if words <= 0 { return 0 }
  noise(seed, words - 1) + place_value(2 * (words - 1)) * mix(seed, words - 1)
}

pub spec data Grid { key: u64, rounds: Int, column_bits: Int, full_rows: Int, last_width: Int }

pub spec data Cell { row: Int, column: Int }

pub spec fn grid(seed: u64, total: Int) -> Grid {
  bits = max(bit_size(total), 1)
  column_bits = max(bits / 2, bits - 32)
  Grid {
    key: hash(mix(0, seed), total),
    rounds: 4 + 32 / bits,
    column_bits,
    full_rows: total / power(2, column_bits),
    last_width: total % power(2, column_bits),
  }
}

pub spec fn Grid.full_width(self) -> Int { power(2, @column_bits) }

pub spec fn Grid.width(self, row: Int) -> Int {
  if row < @full_rows { @full_width() } else { @last_width }
}

pub spec fn Grid.height(self, column: Int) -> Int { @full_rows + Int(column < @last_width) }

pub spec fn Grid.has(self, cell: Cell) -> Bool {
  0 <= cell.column < @full_width()
    and 0 <= cell.row < @height(cell.column)
    and @last_width < @full_width()
}

pub spec fn Grid.cell_of(self, number: Int) -> Cell {
  Cell { row: number / @full_width(), column: number % @full_width() }
}

pub spec fn Grid.number_in(self, cell: Cell) -> Int { cell.row * @full_width() + cell.column }

// This is (draw - number) modulo `size`, for a number that's below the size.
pub spec fn reflect(number: Int, draw: Int, size: Int) -> Int {
  if size <= 0 { return number }
  if number <= draw % size { draw % size - number } else { draw % size + size - number }
}

pub spec fn Grid.reflect_row(self, round: Int, cell: Cell) -> Cell {
  draw = noise(mix(mix(@key, 2 * round), cell.row), @column_bits / 64 + 2)
  Cell { row: cell.row, column: reflect(cell.column, draw, @width(cell.row)) }
}

pub spec fn Grid.reflect_column(self, round: Int, cell: Cell) -> Cell {
  draw = hash(mix(@key, 2 * round + 1), cell.column)
  Cell { row: reflect(cell.row, draw, @height(cell.column)), column: cell.column }
}

// Where a cell is after this many rounds.
pub spec fn Grid.after(self, rounds: Int, cell: Cell) -> Cell {
  if rounds <= 0 { return cell }
  @reflect_column(rounds - 1, @reflect_row(rounds - 1, @after(rounds - 1, cell)))
}

// Where a cell was before this many rounds.
pub spec fn Grid.before(self, rounds: Int, cell: Cell) -> Cell {
  if rounds <= 0 { return cell }
  @before(rounds - 1, @reflect_row(rounds - 1, @reflect_column(rounds - 1, cell)))
}

pub spec fn index_at(seed: u64, total: Int, position: Int) -> Int {
  all = grid(seed, total)
  all.number_in(all.after(all.rounds, all.cell_of(position)))
}

pub spec fn position_of(seed: u64, total: Int, index: Int) -> Int {
  all = grid(seed, total)
  all.number_in(all.before(all.rounds, all.cell_of(index)))
}
