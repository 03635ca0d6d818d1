// An arrangement is made one choice at a time, and each choice keeps a simple fraction of the
// arrangements that were still possible.

// With m choices left to make, cut those arrangements into m equal parts. This choice passes over
// the first `below` of them, and keeps the next `weight`. Both are whole numbers.
pub data Choice { number: Int, below: F64, weight: F64 }

// The state of an arrangement that's partly made.
pub trait Chooser {
  // Returns the next choice that keeps the part at position / unit, without making it. If that's
  // past the last part, or rounding takes it there, the choice may have no weight.
  find(self, position: F64, unit: F64) -> Choice

  // Makes a choice that was found, and writes it down. The list needs one spare place at its end.
  make(edit self, choice: Choice, edit arrangement: [Int])

  // Makes and returns the choice that this arrangement makes next.
  follow(edit self, arrangement: [Int]) -> Choice
}
