// Numbers the arrangements that a Chooser can make. Each is a *path* of choices.
import big { Nat }
import ../rules/bounds
import ../rules/shapes { Shape }
import ./choices { Chooser }
import ./landmarks { Landmarks }
import ./steps
import ./words

// With a shorter total, going step by step is quicker. A bound in rules/bounds.stet follows from
// this.
const fewest_limbs_for_landmarks = 16

// It's also quicker if a block is far longer than the total, since each batch of choices makes a
// pass over one or the other.
const most_block_words_per_limb = 6

// Every path makes `choices` choices from `start`, and writes down `length` numbers.
pub type Paths<C: Chooser + Copy + Owned> {
  start: C,
  choices: Size,
  length: Size,
  pub readonly total: Nat,
  shortcut: Landmarks?,
}

pub spec fn Paths.shape(self) -> Shape { @start.shape() }

// True if it goes step by step, by choices that are proved. Landmarks are in floats.
pub spec fn Paths.is_proved(self) -> Bool {
  @shortcut is none
    and @start.is_start(@choices)
    and @length == @shape().length()
    and @total.value() == @shape().count([])
}

pub fn Paths.new(take start: C, choices: Size, length: Size, take total: Nat) -> Paths<C> {
  spec shape = (old start).shape()
  claim result.total == old total and result.shape() == shape
  claim if (old start).is_start(choices)
      and length == shape.length()
      and (old total).value() == shape.count([])
      and bounds.is_short(shape.count([])) {
    result.is_proved()
  }

  proof words.size_shows_value(total, fewest_limbs_for_landmarks - 1)
  var shortcut: Landmarks? = none
  (limbs, block_words) = (total.limbs.size, landmarks.block_words_for(choices, total))
  if limbs >= fewest_limbs_for_landmarks and block_words <= most_block_words_per_limb * limbs {
    shortcut = Landmarks(start, choices, length, total, block_words)
  }

  Paths { start, choices, length, total, shortcut }
}

pub fn Paths.rank(self, arrangement: [Int]) -> Nat {
  claim if @is_proved() and @shape().has(arrangement) {
    result.value() == @shape().index_of(arrangement)
  }

  if @shortcut is some(shortcut) and shortcut.rank(@start, arrangement) is some(index) {
    return index
  }

  steps.rank(@start, @choices, arrangement)
}

pub fn Paths.unrank(self, index: Nat) -> List<Int> {
  claim if @is_proved() and index.value() < @total.value() { @shape().is_at(result, index.value()) }

  var arrangement = List.filled(@length + 1, 0)
  is_done = @shortcut is some(shortcut) and shortcut.unrank(@start, index, edit arrangement)
  if not is_done {
    steps.unrank(@start, @choices, @total, index, edit arrangement)
  }

  arrangement.truncate(@length)
  arrangement
}
