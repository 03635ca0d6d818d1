// Orderings with repeated items. Kind k appears counts[k] times.
//
// With m items left, of which w are of one kind, w/m of the orderings put that kind next.
import big { Nat }
import ../counting/paths { Paths }
import ../counting/steps { Ranker, Step }
import ../rules/bounds
import ../rules/draws
import ../rules/shapes { Shape }
import ./bags { Bag }

// Goes through the first ordering from its end. Each item takes a pass over the count so far, so
// it's quickest if the counts rise.
fn total(counts: [Int]) -> Nat {
  spec shape = Shape.orderings(counts)
  proved require every count in counts { count >= 0 }
  claim result.value() == shape.count([])

  var ranker = Ranker(), whole = 0
  proof draws.ends_start_empty(shape)
  for kind, count in reverse counts {
    invariant ranker.is_exact() and draws.is_end(shape, kind, 0, whole, ranker.ways())

    for weight in 1..count + 1 {
      invariant ranker.is_exact()
        and draws.is_end(shape, kind + 1, weight - 1, whole, ranker.ways())

      proof draws.end_grows(shape, kind + 1, weight - 1, whole, ranker.ways())
      whole += 1
      ranker.prepend(Step { below: 0, weight, whole })
    }

    proof draws.end_takes_kind(shape, kind + 1, whole, ranker.ways())
  }

  proof draws.end_is_whole(shape, whole, ranker.ways())
  ranker.total()
}

pub fn has(counts: [Int], ordering: [Int]) -> Bool {
  claim result == (shapes.are_below(ordering, counts.size) and shapes.has_counts(ordering, counts))

  var seen = List.filled(counts.size, 0)
  for at, kind in ordering {
    invariant shapes.are_below(ordering[..at], counts.size)
      and shapes.has_counts(ordering[..at], seen)

    if not (0 <= kind < counts.size) { return false }
    seen[kind] += 1
  }

  seen == counts
}

pub fn paths_for(counts: [Int]) -> Paths<Bag> {
  proved require every count in counts { count >= 0 }
  claim result.total.value() == Shape.orderings(counts).count([])
  claim result.shape() == :orderings(counts)
  claim if bags.is_small(counts) and bounds.is_short(result.total.value()) { result.is_proved() }

  // There may be millions of zeros, which would take longer to sort than all the rest takes.
  rising = counts.filter(count => count > 0).sorted()
  proof draws.order_is_ignored(counts, rising)
  Paths<Bag>(
    Bag(counts, counts, proof_only(:orderings(counts))),
    counts.sum(),
    counts.sum(),
    total(rising),
  )
}
