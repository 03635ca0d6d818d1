// Numbers the arrangements that a Chooser can make. Each is a *path* of choices.
import big { Nat }
import ./choices { Chooser }
import ./landmarks { Landmarks }
import ./steps

// With a shorter total, going step by step is quicker.
const fewest_limbs_for_landmarks = 16

// Every path makes `choices` choices from `start`, and writes down `length` numbers.
pub type Paths<C: Chooser + Copy + Owned> {
  start: C,
  choices: Size,
  length: Size,
  pub readonly total: Nat,
  shortcut: Landmarks?,
}

pub fn Paths.new(take start: C, choices: Size, length: Size, take total: Nat) -> Paths<C> {
  claim result.total == total

  var shortcut: Landmarks? = none
  if total.limbs.size >= fewest_limbs_for_landmarks {
    shortcut = Landmarks(start, choices, length, total, landmarks.block_words_for(choices, total))
  }

  Paths { start, choices, length, total, shortcut }
}

pub fn Paths.rank(self, arrangement: [Int]) -> Nat {
  if @shortcut is some(shortcut) and shortcut.rank(@start, arrangement) is some(index) {
    return index
  }

  steps.rank(@start, @choices, arrangement)
}

pub fn Paths.unrank(self, index: Nat) -> List<Int> {
  var arrangement = List.filled(@length + 1, 0)
  is_done = @shortcut is some(shortcut) and shortcut.unrank(@start, index, edit arrangement)
  if not is_done {
    steps.unrank(@start, @choices, @total, index, edit arrangement)
  }

  arrangement.truncate(@length)
  arrangement
}
