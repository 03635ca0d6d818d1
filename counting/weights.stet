// A weight for each kind of item, laid end to end. Finding or changing one takes log(kinds) steps.
//
// Weights count the items of a list, so they're far below 2^53, and an F64 holds them exactly.
// That's the form in which long numbers are multiplied by them.
import ../rules/floats { max_exact }

part proofs/weights

const fan_bits = 3
const fan = 1 << fan_bits

// The total weight of the children before each of a node's children. It's one vector.
type Node = [F64; fan]

// For each child, a 1 for those that come after it.
const later_children = ones_after_each()

fn ones_after_each() -> [Node; fan] {
  var rows = [[0.0; fan]; fan]
  for child, edit row in rows { row[child + 1..].fill(1.0) }
  rows
}

type Shift = Int where 0 <= it < 60

// A tree whose leaves are the kinds. The root is node 0, and node n's first child is n * fan + 1.
// A kind shifted right by `top_shift` is the root's child that it's under.
pub type Weights {
  nodes: List<Node>,
  top_shift: Shift,
  first_leaf: Size,
  pub readonly leaves: List<F64>,
  exact: ProofOnly<Whole>,
}

spec data Whole { weights: [Int] }

// The weights as whole numbers.
pub spec fn Weights.whole(self) -> [Int] { @exact.weights }

// True if the tree is just its root, and has the weights in `whole`. Only such a tree is proved.
pub spec fn Weights.is_flat(self) -> Bool {
  are_few(@whole())
    and @nodes.size == 1
    and @top_shift == 0
    and @first_leaf == 1
    and are_floats(@leaves, @whole())
    and has_sums(@nodes[0], @whole())
}

pub spec fn are_few(weights: [Int]) -> Bool {
  1 <= weights.size <= fan
    and weights.sum() <= max_exact
    and every weight in weights { weight >= 0 }
}

pub spec fn are_floats(numbers: [F64], whole: [Int]) -> Bool {
  numbers.size == whole.size
    and every at, number in whole { 0 <= number <= max_exact and numbers[at] == F64(number) }
}

// The total weight of the kinds before this one.
pub spec fn sum_below(weights: [Int], kind: Int) -> Int {
  if kind <= 0 {
    0
  } else {
    sum_below(weights, kind - 1) + (weights.get(kind - 1) else 0)
  }
}

pub spec fn changed(weights: [Int], kind: Int, amount: Int) -> [Int] {
  if 0 <= kind < weights.size {
    weights.with_item_at(kind, weights[kind] + amount)
  } else {
    weights
  }
}

pub fn Weights.new(weights: [Int]) -> Weights {
  claim result.whole() == weights and (not are_few(weights) or result.is_flat())

  top_shift = max(max(weights.size - 1, 0).bit_width() - 1, 0) / fan_bits * fan_bits
  leaves = weights.map(weight => F64(weight))
  var first = (1 << top_shift) / (fan - 1), sums = copy leaves
  var nodes = List<Node>.filled(first + leaves.size.ceil_div(fan), [0.0; fan])
  for level in 0..top_shift / fan_bits + 1 {
    invariant if are_few(weights) {
      nodes.size == 1
        and first == 0
        and if level == 0 { are_floats(sums, weights) } else { has_sums(nodes[0], weights) }
    }

    for node in 0..sums.size.ceil_div(fan) {
      invariant if are_few(weights) {
        nodes.size == 1
          and if node == 0 { are_floats(sums, weights) } else { has_sums(nodes[0], weights) }
      }

      (nodes[first + node], sums[node]) = add_up(sums[node * fan..], proof_only(weights))
    }

    sums.truncate(sums.size.ceil_div(fan))
    first /= fan
  }

  Weights {
    nodes,
    top_shift,
    first_leaf: (fan << top_shift) / (fan - 1),
    leaves,
    exact: proof_only(Whole { weights }),
  }
}

// Returns the node whose children are the first of these, and their total weight.
inline fn add_up(children: [F64], whole: ProofOnly<[Int]>) -> (Node, F64) {
  spec is_known = are_few(whole) and are_floats(children, whole)
  claim if is_known { has_sums(result.0, whole) }

  proof if is_known { sums_are_bounded(whole) }
  var node = [0.0; fan], sum = 0.0
  for child in 0..fan {
    invariant if is_known {
      sum == F64(sum_below(whole, child))
        and every done in 0..child { node[done] == F64(sum_below(whole, done)) }
    }

    node[child] = sum
    proof if is_known {
      floats.are_exact(
        sum,
        children.get(child) else 0.0,
        sum_below(whole, child),
        whole.get(child) else 0,
      )
    }

    sum += children.get(child) else 0.0
  }

  (node, sum)
}

inline fn add_to_child(edit before: Node, child: Int, amount: F64) {
  claim is_added(old before, before, child, amount)

  // The prover can't see that a fused multiply-add would be exact here.
  var after = [0.0; fan]
  later = later_children[child][..]
  for other in 0..fan { after[other] = later[other] * amount + before[other] }
  before = after
}

// Takes 1 from a kind's weight, and returns the total weight of the kinds before it.
pub inline fn Weights.remove(edit self, kind: Int) -> F64 {
  spec whole = (old self).whole()
  spec is_known = (old self).is_flat() and 0 <= kind < whole.size and whole[kind] >= 1
  claim @whole() == changed(whole, kind, -1)
  claim if is_known { @is_flat() and result == F64(sum_below(whole, kind)) }

  @exact = proof_only(Whole { weights: changed(whole, kind, -1) })
  @leaves[kind] -= 1.0
  proof if is_known { leaf_changes(old @leaves, @leaves, whole, kind) }
  var node = 0, below = 0.0, shift: Int = @top_shift
  while shift >= 0 {
    invariant if is_known {
      @nodes.size == 1
        and if shift == 0 {
          node == 0 and below == 0.0 and has_sums(@nodes[0], whole)
        } else {
          shift < 0 and below == F64(sum_below(whole, kind)) and has_sums(@nodes[0], @whole())
        }
    }

    spec nodes = @nodes
    child = (kind >> shift) & (fan - 1)

    below += @nodes[node][child]
    add_to_child(edit @nodes[node], child, -1.0)
    proof if is_known { sums_change(nodes[0], @nodes[0], whole, kind, -1.0, -1) }
    node = node * fan + 1 + child
    shift -= fan_bits
  }

  below
}

// Moves weight from a kind to the next.
pub inline fn Weights.pass_on(edit self, kind: Int, amount: F64) {
  spec whole = (old self).whole()
  spec moved = amount.to_int() else 0
  spec is_known = (old self).is_flat()
    and 0 <= kind < whole.size - 1
    and 0 <= moved <= whole[kind]
    and amount == F64(moved)
  claim @whole() == changed(changed(whole, kind, -moved), kind + 1, moved)
  claim if is_known { @is_flat() }

  spec between = changed(whole, kind, -moved)
  @exact = proof_only(Whole { weights: changed(between, kind + 1, moved) })
  proof if is_known {
    floats.are_exact(0.0, amount, 0, moved)
    floats.are_exact(@leaves[kind], amount, whole[kind], moved)
  }

  @leaves[kind] -= amount
  spec lowered = @leaves
  @leaves[kind + 1] += amount
  prove if is_known {
    are_few(between) and are_floats(lowered, between) and between.sum() + moved == whole.sum()
  }

  proof if is_known {
    floats.are_exact(lowered[kind + 1], amount, between[kind + 1], moved)
    sums_are_bounded(@whole())
  }

  var node = @first_leaf + kind + 1
  while (node - 1) % fan == 0 {
    invariant if is_known {
      node == kind + 2 and @nodes.size == 1 and has_sums(@nodes[0], whole)
    }

    node /= fan
    add_to_child(edit @nodes[node], 0, amount)
  }

  child = (node - 1) % fan
  edit before = @nodes[(node - 1) / fan]
  spec root = before
  add_to_child(edit before, child - 1, 0.0 - amount)
  proof if is_known { sums_change(root, before, whole, kind, 0.0 - amount, -moved) }
  spec lowered_root = before
  add_to_child(edit before, child, amount)
  proof if is_known {
    sums_change(lowered_root, before, between, kind + 1, amount, moved)
  }
}

// Takes 1 from the child whose weight covers position / unit. Returns it, and the weight before it.
inline fn draw_child(edit before: Node, position: F64, unit: F64) -> (Int, F64) {
  claim 0 <= result.0 < fan and identical(result.1, (old before)[result.0])
  claim is_drawn(old before, before, position, unit)

  var reached: u32 = 0, after = [0.0; fan]
  for child in 0..fan {
    reached |= if before[child] * unit <= position { u32(1) << child } else { 0 }
  }

  for child in 0..fan {
    after[child] = if before[child] * unit <= position {
      before[child]
    } else {
      before[child] - 1.0
    }
  }

  child = reached.count_ones() - 1
  skipped = before[child]
  before = after
  (child, skipped)
}

pub spec fn covers(weights: [Int], kind: Int, part: Int) -> Bool {
  0 <= kind < weights.size and 0 <= part - sum_below(weights, kind) < weights[kind]
}

// A kind had this weight, and the kinds before it had `below`. The position was `rest` into it.
pub data Draw { kind: Int, below: F64, weight: F64, rest: F64 }

// Finds the kind whose weight covers position / unit, and takes 1 from that weight. But it returns
// none, and changes nothing, if the position is less than `margin` into it, or rounding has taken
// the position past a weight's end.
pub inline fn Weights.draw(edit self, position: F64, unit: F64, margin: F64) -> Draw? {
  spec whole = (old self).whole()
  spec part = position.to_int() else -1
  spec is_known = (old self).is_flat()
    and 0 <= part <= max_exact
    and position == F64(part)
    and identical(unit, 1.0)
    and margin == 0.0
  claim if result is some(found) {
    @whole() == changed(whole, found.kind, -1)
      and if is_known {
        @is_flat()
          and covers(whole, found.kind, part)
          and found.below == F64(sum_below(whole, found.kind))
          and found.weight == F64(whole[found.kind])
      }
  }

  var node = 0, rest = position, below = 0.0
  while node < @nodes.size {
    invariant if is_known {
      @nodes.size == 1
        and if node == 0 {
          identical(@nodes, old @nodes) and identical(rest, position) and below == 0.0
        } else {
          1 <= node <= fan
            and below == F64(sum_below(whole, node - 1))
            and rest == F64(part - sum_below(whole, node - 1))
            and is_drawn((old @nodes)[0], @nodes[0], position, unit)
        }
    }

    (child, skipped) = draw_child(edit @nodes[node], rest, unit)
    proof if is_known {
      floats.times_one(skipped, unit, sum_below(whole, child))
      floats.are_exact(rest, skipped * unit, part, sum_below(whole, child))
    }

    below += skipped
    rest -= skipped * unit
    node = node * fan + 1 + child
  }

  kind = node - @first_leaf
  if @leaves.get(kind) is some(weight) and margin <= rest < weight * unit {
    @leaves[kind] = weight - 1.0
    @exact = proof_only(Whole { weights: changed(whole, kind, -1) })
    proof if is_known {
      floats.times_one(weight, unit, whole[kind])
      floats.are_exact(rest, weight * unit, part - sum_below(whole, kind), whole[kind])
      leaf_changes(old @leaves, @leaves, whole, kind)
      draw_changes_sums((old @nodes)[0], @nodes[0], whole, kind, position, unit, part)
    }

    return Draw { kind, below, weight, rest }
  }

  while node > 0 {
    child = (node - 1) % fan
    node = (node - 1) / fan
    add_to_child(edit @nodes[node], child, 1.0)
  }

  none
}

// For each position in turn, finds the kind whose weight covers it, and takes 1 from that weight.
// It writes the kind, and changes the position to how far into that weight it was.
//
// It goes a level at a time, so that one search doesn't have to wait for another's end.
pub inline fn Weights.draw_all(take self, edit positions: [F64], edit kinds: [Int]) {
  require kinds.size == positions.size

  var root = copy @nodes[0]
  for at, edit position in positions {
    (child, skipped) = draw_child(edit root, position, 1.0)
    kinds[at] = child
    position -= skipped
  }

  var first = 1
  while first < @first_leaf {
    edit level = @nodes[first..]
    for at, edit position in positions {
      (child, skipped) = draw_child(edit level[kinds[at]], position, 1.0)
      kinds[at] = kinds[at] * fan + child
      position -= skipped
    }

    first = first * fan + 1
  }
}
