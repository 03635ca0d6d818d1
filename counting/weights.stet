// A weight for each kind of item, laid end to end. Finding or changing one takes log(kinds) steps.

// A complete binary tree, whose root is node 1 and whose leaves are the kinds. Node n has the
// children 2n and 2n + 1, and `left[n]` is the weight under the first.
pub type Weights { left: List<Int>, leaves: List<Int> }

pub fn Weights.new(weights: [Int]) -> Weights {
  width = 1 << max(weights.size - 1, 0).bit_width()
  var sums = List.filled(2 * width, 0)
  sums[width..width + weights.size].copy_from(weights)
  for node in reverse 1..width { sums[node] = sums[2 * node] + sums[2 * node + 1] }
  Weights { left: List.filled_by(width, node => sums[2 * node]), leaves: copy weights }
}

pub fn Weights.of(self, kind: Int) -> Int { @leaves[kind] }

// Changes a kind's weight, and returns the total weight of the kinds before it.
pub inline fn Weights.add(edit self, kind: Int, change: Int) -> Int {
  @leaves[kind] += change
  var node = @left.size + kind, below = 0
  while node > 1 {
    is_right = node & 1
    node >>= 1
    below += @left[node] & -is_right
    @left[node] += change & (is_right - 1)
  }

  below
}

// Finds the kind whose weight covers `position`, and takes 1 from that weight. Returns the kind,
// and the total weight of the kinds before it.
pub inline fn Weights.draw(edit self, position: Int) -> (Int, Int) {
  var node = 1, rest = position
  while node < @left.size {
    // The way down can't be predicted, so it's chosen with a mask and not a branch.
    left = @left[node]
    is_right = Int(rest >= left)
    @left[node] = left - 1 + is_right
    rest -= left & -is_right
    node = 2 * node + is_right
  }

  kind = node - @left.size
  @leaves[kind] -= 1
  (kind, position - rest)
}
