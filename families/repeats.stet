// Orderings with repeated items. Kind k appears counts[k] times.
//
// With m items left, of which w are of one kind, w/m of the orderings put that kind next. They're
// counted and numbered in bag_paths.stet.
import ../rules/shapes

pub fn has(counts: [Int], ordering: [Int]) -> Bool {
  claim result == (shapes.are_below(ordering, counts.size) and shapes.has_counts(ordering, counts))

  var seen = List.filled(counts.size, 0)
  for at, kind in ordering {
    invariant shapes.are_below(ordering[..at], counts.size)
      and shapes.has_counts(ordering[..at], seen)

    if not (0 <= kind < counts.size) { return false }
    seen[kind] += 1
  }

  seen == counts
}
