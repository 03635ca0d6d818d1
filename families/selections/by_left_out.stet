// Selections of nearly all the items, which go by the gaps between the few that are left out.
//
// The sooner a selection comes, the later those few do. So its index is the number of selections
// that come after theirs.
import big { Nat }
import ../../rules/binomials
import ../../rules/marks
import ../../rules/numbers
import ../../rules/shapes { Shape }
import ./by_gap

pub fn rank(size: Size, selection: [Int]) -> Nat {
  spec shape = Shape.selections(size, selection.size)
  proved require shape.has(selection)
  claim result.value() == shape.index_of(selection)

  left_out = others(size, selection)
  proof marks.opposites_are_mirrored(size, selection, left_out)
  by_gap.count_later(size, left_out)
}

pub fn unrank(size: Size, chosen: Size, index: Nat) -> List<Int> {
  spec shape = Shape.selections(size, chosen)
  proved require index.value() < numbers.binomial(size, chosen)
  claim shape.is_at(result, index.value())

  proof numbers.binomial_is_symmetric(size, chosen)
  left_out = by_gap.with_later(size, size - chosen, index)
  selection = others(size, left_out)
  proof marks.opposites_are_mirrored(size, selection, left_out)
  selection
}

// Returns the items that aren't in a selection, in rising order.
fn others(size: Size, selection: [Int]) -> List<Int> {
  spec is_valid = Shape.selections(size, selection.size).has(selection)
  claim if is_valid { marks.are_opposites(size, selection, result) }

  var rest = List<Int>(), seen = 0
  rest.reserve_exact(size - selection.size)
  for item in 0..size {
    invariant if is_valid {
      0 <= seen <= selection.size
        and (selection.get(seen) else size) >= item
        and marks.are_opposites(item, selection[..seen], rest)
    }

    if selection.get(seen) == item { seen += 1 } else { rest.push(item) }
  }

  rest
}
