// A weight for each kind of item, laid end to end. Finding or changing one takes log(kinds) steps.
//
// Weights count the items of a list, so they're far below 2^53, and an F64 holds them exactly.
// That's the form in which long numbers are multiplied by them.
import arrays

const fan_bits = 3
const fan = 1 << fan_bits

// The total weight of the children before each of a node's children. It's one vector.
type Node = [F64; fan]

// For each child, a 1 for those that come after it.
const later_children: [Node; fan] = arrays.filled_by(child => ones_after(child))

fn ones_after(child: Int) -> Node { arrays.filled_by(other => F64(Int(other > child))) }

type Shift = Int where 0 <= it < 60

// A tree whose leaves are the kinds. The root is node 0, and node n's first child is n * fan + 1.
// A kind shifted right by `top_shift` is the root's child that it's under.
pub type Weights {
  nodes: List<Node>,
  top_shift: Shift,
  first_leaf: Size,
  pub readonly leaves: List<F64>,
}

pub fn Weights.new(weights: [Int]) -> Weights {
  top_shift = max(max(weights.size - 1, 0).bit_width() - 1, 0) / fan_bits * fan_bits
  leaves = weights.map(weight => F64(weight))
  var first = (1 << top_shift) / (fan - 1), sums = copy leaves
  var nodes = List<Node>.filled(first + leaves.size.ceil_div(fan), [0.0; fan])
  for _ in 0..=top_shift by fan_bits {
    for node in 0..sums.size.ceil_div(fan) {
      var sum = 0.0
      for child, edit before in nodes[first + node] {
        before = sum
        sum += sums.get(node * fan + child) else 0.0
      }

      sums[node] = sum
    }

    sums.truncate(sums.size.ceil_div(fan))
    first /= fan
  }

  Weights { nodes, top_shift, first_leaf: (fan << top_shift) / (fan - 1), leaves }
}

// Changes a kind's weight, and returns the total weight of the kinds before it.
pub inline fn Weights.add(edit self, kind: Int, change: F64) -> F64 {
  @leaves[kind] += change
  var node = 0, below = 0.0, shift: Int = @top_shift
  while shift >= 0 {
    child = (kind >> shift) & (fan - 1)
    var before = copy @nodes[node]
    below += before[child]
    for other in 0..fan { before[other] += change * later_children[child][other] }
    @nodes[node] = before
    node = node * fan + 1 + child
    shift -= fan_bits
  }

  below
}

inline fn child_at(before: Node, position: F64, unit: F64) -> Int {
  var reached: u32 = 0
  for child in 0..fan {
    reached |= if before[child] * unit <= position { u32(1) << child } else { 0 }
  }

  reached.count_ones() - 1
}

// Returns the kind whose weight covers position / unit, and the total weight of the kinds before
// it. If rounding takes that past a weight's end, the kind may have no weight, or not exist.
pub inline fn Weights.find(self, position: F64, unit: F64) -> (Int, F64) {
  var node = 0, rest = position, below = 0.0
  while node < @nodes.size {
    child = child_at(@nodes[node], rest, unit)
    below += @nodes[node][child]
    rest -= @nodes[node][child] * unit
    node = node * fan + 1 + child
  }

  (node - @first_leaf, below)
}

// For each position in turn, finds the kind whose weight covers it, and takes 1 from that weight.
// It writes the kind, and changes the position to how far into that weight it was.
//
// It goes a level at a time, so that one search doesn't have to wait for another's end.
pub inline fn Weights.draw_all(take self, edit positions: [F64], edit kinds: [Int]) {
  require kinds.size == positions.size

  var root = copy @nodes[0]
  for at, edit position in positions { kinds[at] = draw_child(edit root, edit position) }

  var first = 1
  while first < @first_leaf {
    edit level = @nodes[first..]
    for at, edit position in positions {
      kinds[at] = kinds[at] * fan + draw_child(edit level[kinds[at]], edit position)
    }

    first = first * fan + 1
  }
}

inline fn draw_child(edit before: Node, edit position: F64) -> Int {
  var after = [0.0; fan]
  for other in 0..fan {
    after[other] = before[other] - (if before[other] > position { 1.0 } else { 0.0 })
  }

  child = child_at(before, position, 1.0)
  position -= before[child]
  before = after
  child
}
