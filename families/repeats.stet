// Orderings with repeated items. Kind k appears counts[k] times.
//
// With m items left, of which w are of one kind, w/m of the orderings put that kind next.
import big { Nat }
import ../counting/paths { Paths }
import ../counting/steps { Ranker, Step }
import ../rules/shapes
import ./bags { Bag }

fn total(counts: [Int]) -> Nat {
  var ranker = Ranker(), whole = 0
  for count in counts {
    for weight in 1..=count {
      whole += 1
      ranker.prepend(Step { below: 0, weight, whole })
    }
  }

  ranker.total()
}

pub fn has(counts: [Int], ordering: [Int]) -> Bool {
  claim result == (shapes.are_below(ordering, counts.size) and shapes.has_counts(ordering, counts))

  var seen = List.filled(counts.size, 0)
  for at, kind in ordering {
    invariant shapes.are_below(ordering[..at], counts.size)
      and shapes.has_counts(ordering[..at], seen)

    if not (0 <= kind < counts.size) { return false }
    seen[kind] += 1
  }

  seen == counts
}

pub fn paths_for(counts: [Int]) -> Paths<Bag> {
  Paths<Bag>(Bag(counts, counts), counts.sum(), counts.sum(), total(counts))
}
