// Orderings of zeros and ones. Each is a selection of the places that have the rarer kind, so if
// that's very rare, the other places cost almost nothing.
import big { Nat }
import ../rules/bounds
import ../rules/draws
import ../rules/lists
import ../rules/marks
import ../rules/numbers
import ../rules/shapes { Shape }
import ./selections { Selections }

pub type TwoKinds { rare: Int, pub readonly places: Selections }
  claim 0 <= @rare <= 1 and @places.chosen <= @places.size

pub spec fn TwoKinds.shape(self) -> Shape {
  :orderings(marks.counts_for(@rare, @places.size, @places.chosen))
}

pub fn TwoKinds.new(zeros: Size, ones: Size) -> TwoKinds {
  claim result.shape() == :orderings([zeros, ones])
  claim if bounds.is_modest(zeros + ones, min(zeros, ones)) { result.places.is_proved() }
  claim result.places.total.value() == result.shape().count([]) by {
    draws.count_is_ways(:orderings([zeros, ones]), [], [zeros, ones])
    draws.two_kinds_ways([zeros, ones], zeros, ones)
    numbers.binomial_is_symmetric(zeros + ones, zeros)
  }

  TwoKinds { rare: Int(ones < zeros), places: Selections(zeros + ones, min(zeros, ones)) }
}

pub simd fn TwoKinds.has(self, ordering: [Int]) -> Bool {
  claim if ordering.size == @places.size { result == @shape().has(ordering) } by {
    if @shape() is :orderings(counts) and result { lists.counts_fill(ordering, counts) }
  }

  ordering.count(kind => kind == @rare) == @places.chosen
    and ordering.count(kind => kind == 1 - @rare) == @places.size - @places.chosen
}

// An ordering comes sooner if its zeros do, but later if its ones do.
fn TwoKinds.oriented(self, index: Nat) -> Nat {
  if @rare == 0 { index } else { selections.mirrored(@places.total, index) }
}

pub fn TwoKinds.rank(self, ordering: [Int]) -> Nat {
  proved require @shape().has(ordering)
  claim if @places.is_proved() { result.value() == @shape().index_of(ordering) }

  var selection = List.filled(@places.chosen + 1, 0), found = 0
  for place, kind in ordering {
    invariant 0 <= found <= selection.size
      and selection[..found] == marks.places_of(ordering[..place], @rare)

    selection[found] = place
    found += Int(kind == @rare)
  }

  proof marks.indexes_match(@rare, @places.size, @places.chosen, ordering)
  @oriented(@places.rank(selection[..found]))
}

pub fn TwoKinds.unrank(self, index: Nat) -> List<Int> {
  proved require index.value() < @places.total.value()
  claim if @places.is_proved() { @shape().is_at(result, index.value()) }

  var ordering = List.filled(@places.size, 1 - @rare)
  selection = @places.unrank(@oriented(index))
  for at, place in selection {
    invariant every other, kind in ordering {
      kind == if selection[..at].has(other) { @rare } else { 1 - @rare }
    }

    ordering[place] = @rare
  }

  proof if @places.is_proved() {
    marks.marking_gives_places(@rare, selection, ordering)
    marks.indexes_match(@rare, @places.size, @places.chosen, ordering)
  }

  ordering
}
