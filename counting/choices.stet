// An arrangement is made one choice at a time, and each choice keeps a simple fraction of the
// arrangements that were still possible.
import ../rules/shapes { Shape }
import ./factorials { Factorials }

// With m choices left to make, cut those arrangements into m equal parts. This choice passes over
// the first `below` of them, and keeps the next `weight`. Both are whole numbers.
pub data Choice { below: F64, weight: F64 }

// With `left` choices to go, `ways` arrangements are still possible, and `passed` come before them.
pub spec data Progress { left: Int, passed: Int, ways: Int }

// True if cutting these arrangements into `whole` parts, passing over `below` and keeping `weight`
// gives the next ones.
pub spec fn Progress.narrows_to(self, next: Progress, below: Int, weight: Int, whole: Int) -> Bool {
  next.ways * whole == @ways * weight and (next.passed - @passed) * whole == @ways * below
}

// True if the choice is the one between these two states.
pub spec fn Choice.leads(self, from: Progress, to: Progress) -> Bool {
  to.left == from.left - 1
    and @below.to_int() is some(below)
    and @weight.to_int() is some(weight)
    and from.narrows_to(to, below, weight, from.left)
}

pub spec fn Choice.keeps(self, part: Int) -> Bool {
  @below.to_int() is some(below)
    and @weight.to_int() is some(weight)
    and below <= part < below + weight
}

// A rough position is never too low, and is at most this much too high.
pub const roughness = 1.0 / F64(1 << 44)

// The state of an arrangement that's partly made. A list that choices are written in needs one
// spare place at its end.
pub trait Chooser {
  // Makes the choice that keeps this part, and writes it down.
  choose(edit self, part: Int, edit arrangement: [Int]) -> Choice

  // Makes and writes down the choices that keep a rough position, which is from 0 to 1, and reports
  // each to `made`. It stops when it can't be sure of the next, or only `end` choices are left.
  guess(edit self, position: F64, end: Size, edit arrangement: [Int], made: fn(Choice))

  // Makes and returns the choice that this arrangement makes next.
  follow(edit self, arrangement: [Int]) -> Choice

  // With m choices left, the number of ways to make them is m! over this.
  factorials(self) -> Factorials

  // The rest is for proofs, and a Chooser that has none can leave it out.
  spec shape(self) -> Shape { :selections(0, 0) }

  // True if none of this many choices has been made yet, and they're proved to be right.
  spec is_start(self, _choices: Int) -> Bool { false }

  // How far it has come, if this list has the choices that it has made.
  spec progress(self, _list: [Int]) -> Progress? { none }

  // True if it can go on by following this arrangement.
  spec can_follow(self, _arrangement: [Int]) -> Bool { false }
}
