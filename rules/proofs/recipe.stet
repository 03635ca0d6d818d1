// Whatever the hashes give, the recipe puts every index at exactly one position.
part of recipe

pub proof fn is_one_to_one(seed: u64, total: Int, number: Int) {
  require 0 <= number < total
  claim 0 <= index_at(seed, total, number) < total
  claim 0 <= position_of(seed, total, number) < total
  claim position_of(seed, total, index_at(seed, total, number)) == number
  claim index_at(seed, total, position_of(seed, total, number)) == number

  all = grid(seed, total)
  cell = all.cell_of(number)

  // The number has a cell, and the rounds move it to another, whose number is below the total too.
  number_has_cell(seed, total, number)
  rounds_are_undone(all, all.rounds, cell)
  rounds_are_redone(all, all.rounds, cell)
  cell_has_number(seed, total, all.after(all.rounds, cell))
  cell_has_number(seed, total, all.before(all.rounds, cell))  // It's the same on the way back.
}

pub proof fn number_has_cell(seed: u64, total: Int, number: Int) {
  require 0 <= number < total

  spec all = grid(seed, total)
  claim all.has(all.cell_of(number)) and all.number_in(all.cell_of(number)) == number
}

proof fn cell_has_number(seed: u64, total: Int, cell: Cell) {
  require total >= 0, grid(seed, total).has(cell)

  spec all = grid(seed, total)
  claim 0 <= all.number_in(cell) < total and all.cell_of(all.number_in(cell)) == cell
}

pub proof fn reflections_undo_themselves(all: Grid, round: Int, cell: Cell) {
  require all.has(cell)
  claim all.has(all.reflect_row(round, cell)) and all.has(all.reflect_column(round, cell))
  claim all.reflect_row(round, all.reflect_row(round, cell)) == cell
  claim all.reflect_column(round, all.reflect_column(round, cell)) == cell
}

proof fn rounds_are_undone(all: Grid, rounds: Int, cell: Cell) {
  require all.has(cell)
  claim all.has(all.after(rounds, cell)) and all.before(rounds, all.after(rounds, cell)) == cell
  decreases max(rounds, 0)

  if rounds > 0 {
    start = all.after(rounds - 1, cell)
    rounds_are_undone(all, rounds - 1, cell)

    // The way back begins by repeating the last reflection.
    reflections_undo_themselves(all, rounds - 1, all.reflect_row(rounds - 1, start))
  }
}

proof fn rounds_are_redone(all: Grid, rounds: Int, cell: Cell) {
  require all.has(cell)
  claim all.has(all.before(rounds, cell)) and all.after(rounds, all.before(rounds, cell)) == cell
  decreases max(rounds, 0)

  if rounds > 0 {
    halfway = all.reflect_column(rounds - 1, cell)

    // The last round repeats the reflections that the way back began with.
    reflections_undo_themselves(all, rounds - 1, halfway)
    rounds_are_redone(all, rounds - 1, all.reflect_row(rounds - 1, halfway))
  }
}

pub proof fn outputs_are_noise(seed: u64, limbs: [u64]) {
  require every at, limb in limbs { limb == mix(seed, at) }
  claim big.limbs_value(limbs) == noise(seed, limbs.size)

  if limbs.size > 0 {
    outputs_are_noise(seed, limbs[..limbs.size - 1])
    big.prefix_value_step(limbs, limbs.size - 1)
  }
}
