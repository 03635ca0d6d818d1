// A weight for each kind of item, laid end to end. Finding or changing one takes log(kinds) steps.
//
// Weights count the items of a list, so they're far below 2^53, and an F64 holds them exactly.
// That's the form in which long numbers are multiplied by them.

const fan_bits = 3
const fan = 1 << fan_bits

// The total weight of the children before each of a node's children. It's one vector.
type Node = [F64; fan]

// For each child, a 1 for those that come after it.
const later_children = ones_after_each()

fn ones_after_each() -> [Node; fan] {
  var rows = [[0.0; fan]; fan]
  for child, edit row in rows { row[child + 1..].fill(1.0) }
  rows
}

type Shift = Int where 0 <= it < 60

// A tree whose leaves are the kinds. The root is node 0, and node n's first child is n * fan + 1.
// A kind shifted right by `top_shift` is the root's child that it's under.
pub type Weights {
  nodes: List<Node>,
  top_shift: Shift,
  first_leaf: Size,
  pub readonly leaves: List<F64>,
}

pub fn Weights.new(weights: [Int]) -> Weights {
  top_shift = max(max(weights.size - 1, 0).bit_width() - 1, 0) / fan_bits * fan_bits
  leaves = weights.map(weight => F64(weight))
  var first = (1 << top_shift) / (fan - 1), sums = copy leaves
  var nodes = List<Node>.filled(first + leaves.size.ceil_div(fan), [0.0; fan])
  for _ in 0..=top_shift by fan_bits {
    for node in 0..sums.size.ceil_div(fan) {
      var sum = 0.0
      for child, edit before in nodes[first + node] {
        before = sum
        sum += sums.get(node * fan + child) else 0.0
      }

      sums[node] = sum
    }

    sums.truncate(sums.size.ceil_div(fan))
    first /= fan
  }

  Weights { nodes, top_shift, first_leaf: (fan << top_shift) / (fan - 1), leaves }
}

inline fn add_to_child(edit before: Node, child: Int, amount: F64) {
  var after = [0.0; fan]
  later = later_children[child][..]
  for other in 0..fan { after[other] = later[other].mul_add(amount, before[other]) }
  before = after
}

// Takes 1 from a kind's weight, and returns the total weight of the kinds before it.
pub inline fn Weights.remove(edit self, kind: Int) -> F64 {
  @leaves[kind] -= 1.0
  var node = 0, below = 0.0, shift: Int = @top_shift
  while shift >= 0 {
    child = (kind >> shift) & (fan - 1)
    below += @nodes[node][child]
    add_to_child(edit @nodes[node], child, -1.0)
    node = node * fan + 1 + child
    shift -= fan_bits
  }

  below
}

// Moves weight from a kind to the next.
pub inline fn Weights.pass_on(edit self, kind: Int, amount: F64) {
  @leaves[kind] -= amount
  @leaves[kind + 1] += amount
  var node = @first_leaf + kind + 1
  while (node - 1) % fan == 0 {
    node /= fan
    add_to_child(edit @nodes[node], 0, amount)
  }

  child = (node - 1) % fan
  edit before = @nodes[(node - 1) / fan]
  add_to_child(edit before, child - 1, -amount)
  add_to_child(edit before, child, amount)
}

// Takes 1 from the child whose weight covers position / unit. Returns it, and the weight before it.
inline fn draw_child(edit before: Node, position: F64, unit: F64) -> (Int, F64) {
  var reached: u32 = 0, after = [0.0; fan]
  for child in 0..fan {
    reached |= if before[child] * unit <= position { u32(1) << child } else { 0 }
  }

  for child in 0..fan {
    after[child] = if before[child] * unit <= position {
      before[child]
    } else {
      before[child] - 1.0
    }
  }

  child = reached.count_ones() - 1
  skipped = before[child]
  before = after
  (child, skipped)
}

// A kind had this weight, and the kinds before it had `below`. The position was `rest` into it.
pub data Draw { kind: Int, below: F64, weight: F64, rest: F64 }

// Finds the kind whose weight covers position / unit, and takes 1 from that weight. But it returns
// none, and changes nothing, if the position is less than `margin` into it, or rounding has taken
// the position past a weight's end.
pub inline fn Weights.draw(edit self, position: F64, unit: F64, margin: F64) -> Draw? {
  var node = 0, rest = position, below = 0.0
  while node < @nodes.size {
    (child, skipped) = draw_child(edit @nodes[node], rest, unit)
    below += skipped
    rest -= skipped * unit
    node = node * fan + 1 + child
  }

  kind = node - @first_leaf
  if @leaves.get(kind) is some(weight) and margin <= rest < weight * unit {
    @leaves[kind] = weight - 1.0
    return Draw { kind, below, weight, rest }
  }

  while node > 0 {
    child = (node - 1) % fan
    node = (node - 1) / fan
    add_to_child(edit @nodes[node], child, 1.0)
  }

  none
}

// For each position in turn, finds the kind whose weight covers it, and takes 1 from that weight.
// It writes the kind, and changes the position to how far into that weight it was.
//
// It goes a level at a time, so that one search doesn't have to wait for another's end.
pub inline fn Weights.draw_all(take self, edit positions: [F64], edit kinds: [Int]) {
  require kinds.size == positions.size

  var root = copy @nodes[0]
  for at, edit position in positions {
    (child, skipped) = draw_child(edit root, position, 1.0)
    kinds[at] = child
    position -= skipped
  }

  var first = 1
  while first < @first_leaf {
    edit level = @nodes[first..]
    for at, edit position in positions {
      (child, skipped) = draw_child(edit level[kinds[at]], position, 1.0)
      kinds[at] = kinds[at] * fan + child
      position -= skipped
    }

    first = first * fan + 1
  }
}
