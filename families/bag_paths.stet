// Counts and numbers the ways to empty a bag. Those are the orderings with repeats, or if the bag
// has twins, the groupings.
import big { Nat }
import ../counting/paths { Paths }
import ../counting/steps { Ranker, Step }
import ../rules/bounds
import ../rules/draws
import ../rules/shapes { Shape }
import ./bags { Bag }
import ./groupings

spec fn shape_of(counts: [Int], has_twins: Bool) -> Shape {
  if has_twins { :groupings(counts) } else { :orderings(counts) }
}

// Returns how many copies of each number an arrangement has, and the arrangements' paths. This and
// `total` are inline so that orderings don't look for twins at each item.
pub inline fn paths_for(given: [Int], has_twins: Bool) -> (List<Int>, Paths<Bag>) {
  proved require every count in given {
    count >= if has_twins { 1 } else { 0 }
  }

  claim result.0 == if has_twins { given.sorted() } else { given }
  claim result.1.shape() == shape_of(result.0, has_twins)
  claim result.1.total.value() == result.1.shape().count([])
  claim if bags.is_small(result.0) and bounds.is_short(result.1.total.value()) {
    result.1.is_proved()
  }

  // There may be millions of zeros, which would take longer to sort than all the rest takes.
  rising = if has_twins { given.sorted() } else { given.filter(count => count > 0).sorted() }
  proof if not has_twins { draws.order_is_ignored(given, rising) }
  all = total(rising, has_twins)

  // Groups are numbered from the smallest up, and kinds keep the numbers that they were given.
  counts = if has_twins { rising } else { copy given }
  spec shape = shape_of(counts, has_twins)
  bag = if has_twins {
    Bag(counts, groupings.starting_weights(counts), proof_only(shape))
  } else {
    Bag(counts, counts, proof_only(shape))
  }

  length = counts.sum()
  (counts, Paths<Bag>(bag, length, length, all))
}

// Goes through the first arrangement from its end. Each item takes a pass over the count so far, so
// it's quickest if the counts rise.
inline fn total(counts: [Int], has_twins: Bool) -> Nat {
  spec shape = shape_of(counts, has_twins)
  proved require every count in counts { count >= 1 }
  claim result.value() == shape.count([])

  var ranker = Ranker(), whole = 0, twins = 0
  proof draws.ends_start_empty(shape)
  for number, count in reverse counts {
    invariant ranker.is_exact() and draws.is_end(shape, number, 0, whole, ranker.ways())
    invariant number == counts.size or twins == draws.twins_from(shape, number)

    twins = if has_twins and groupings.follows_twin(counts, number + 1) { twins + 1 } else { 1 }
    for room in 1..count + 1 {
      invariant ranker.is_exact()
        and draws.is_end(shape, number + 1, room - 1, whole, ranker.ways())

      proof draws.end_grows(shape, number + 1, room - 1, whole, ranker.ways())
      whole += 1
      ranker.prepend(Step {
        below: 0,
        weight: if has_twins and room == count { twins * count } else { room },
        whole,
      })
    }

    proof draws.end_takes_kind(shape, number + 1, whole, ranker.ways())
  }

  proof draws.end_is_whole(shape, whole, ranker.ways())
  ranker.total()
}
