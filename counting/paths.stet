// Numbers the arrangements that a Chooser can make. Each is a *path* of choices.
import big { Nat }
import ./choices { Chooser }
import ./steps

// Every path makes `choices` choices from `start`, and writes down `length` numbers.
pub type Paths<C: Chooser + Copy + Owned> {
  start: C,
  choices: Size,
  length: Size,
  pub readonly total: Nat,
}

pub fn Paths.new(take start: C, choices: Size, length: Size, take total: Nat) -> Paths<C> {
  Paths { start, choices, length, total }
}

pub fn Paths.rank(self, arrangement: [Int]) -> Nat { steps.rank(@start, @choices, arrangement) }

pub fn Paths.unrank(self, index: Nat) -> List<Int> {
  var arrangement = List.filled(@length + 1, 0)
  steps.unrank(@start, @choices, @total, index, edit arrangement)
  arrangement.truncate(@length)
  arrangement
}
