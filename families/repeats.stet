// Orderings with repeated items. Kind k appears counts[k] times.
//
// With m items left, of which w are of one kind, w/m of the orderings put that kind next.
import big { Nat }
import ../counting/digits { to_int }
import ../counting/steps { Ranker, Step }
import ../counting/weights { Weights }

pub fn total(counts: [Int]) -> Nat {
  var ranker = Ranker(), whole = 0
  for count in counts {
    for weight in 1..=count {
      whole += 1
      ranker.prepend(Step { below: 0, weight, whole })
    }
  }

  ranker.total()
}

pub fn has(counts: [Int], ordering: [Int]) -> Bool {
  var seen = List.filled(counts.size, 0)
  for kind in ordering {
    if not (0 <= kind < counts.size) { return false }
    seen[kind] += 1
  }

  seen == counts
}

pub fn rank(counts: [Int], ordering: [Int]) -> Nat {
  var ranker = Ranker(), weights = Weights(List.filled(counts.size, 0))
  for at, kind in reverse ordering {
    below = to_int(weights.add(kind, 1.0))
    ranker.prepend(Step { below, weight: to_int(weights.leaves[kind]), whole: ordering.size - at })
  }

  ranker.index()
}

pub fn unrank(counts: [Int], total: Nat, index: Nat) -> List<Int> {
  var ordering = List<Int>(), weights = Weights(counts)
  steps.unrank(total, index, counts.sum(), (part, whole) => {
    (kind, into) = weights.draw(F64(part))
    below = part - to_int(into)
    ordering.push(kind)
    Step { below, weight: to_int(weights.leaves[kind]) + 1, whole }
  })

  ordering
}
