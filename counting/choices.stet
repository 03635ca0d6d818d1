// An arrangement is made one choice at a time, and each choice keeps a simple fraction of the
// arrangements that were still possible.
import ./factorials { Factorials }

// With m choices left to make, cut those arrangements into m equal parts. This choice passes over
// the first `below` of them, and keeps the next `weight`. Both are whole numbers.
pub data Choice { below: F64, weight: F64 }

// A rough position is never too low, and is at most this much too high.
pub const roughness = 1.0 / F64(1 << 44)

// The state of an arrangement that's partly made. A list that choices are written in needs one
// spare place at its end.
pub trait Chooser {
  // Makes the choice that keeps this part, and writes it down.
  choose(edit self, part: Int, edit arrangement: [Int]) -> Choice

  // Makes and writes down the choices that keep a rough position, which is from 0 to 1, and reports
  // each to `made`. It stops when it can't be sure of the next, or only `end` choices are left.
  guess(edit self, position: F64, end: Size, edit arrangement: [Int], made: fn(Choice))

  // Makes and returns the choice that this arrangement makes next.
  follow(edit self, arrangement: [Int]) -> Choice

  // With m choices left, the number of ways to make them is m! over this.
  factorials(self) -> Factorials
}
