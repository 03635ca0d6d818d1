import arrangements
import ../test/helpers/nats { last_index, nat }
import ./checks
import ./plain

test "the selections of two items from four" {
  space = arrangements.selections(4, 2)
  expect List.filled_by(6, index => space.unrank(nat(index)))
    == [[0, 1], [0, 2], [0, 3], [1, 2], [1, 3], [2, 3]]
}

expect arrangements.selections(49, 6).total == nat(13_983_816)

test "every small space of selections holds each one once, in order" {
  size = each(0..=6)
  chosen = each(0..=5)
  space = arrangements.selections(size, chosen)
  checks.expect_exactly(space, chosen, size + 1, list => plain.is_selection(size, list))
}

test "long selections agree with the binomial formula" (extra: u8, pick: u8, seed: u32) {
  size = 100 + Int(extra % 100)
  chosen = Int(pick) * size / 255
  space = arrangements.selections(size, chosen)
  checks.expect_counts(space, seed, start => plain.count_selections(size, chosen, start))
}

test "a few of many items agree with the binomial formula" (extra: u8, pick: u8, seed: u32) {
  size = 300 + Int(extra)
  chosen = Int(pick % 12)
  space = arrangements.selections(size, chosen)
  checks.expect_counts(space, seed, start => plain.count_selections(size, chosen, start))
}

test "selections from a vast number of items are exact" (size: Size, pick: u8, seed: u32) {
  items = each(size, Size.largest())
  chosen = min(Int(pick % 40), items)
  space = arrangements.selections(items, chosen)
  expect space.total == plain.binomial(items, chosen)

  last = last_index(space.total)
  expect space.unrank(nat(0)) == List.filled_by(chosen, at => at)
  expect space.unrank(last) == List.filled_by(chosen, at => items - chosen + at)

  index = checks.some_index(space.total, seed)
  selection = space.unrank(index)
  expect plain.is_selection(items, selection) and space.rank(selection) == index
  checks.expect_walk(space, index)

  // A later selection agrees with this one up to some place, and takes all the rest from above it.
  var later = nat(0)
  for at, item in selection {
    later = later.add(plain.binomial(items - 1 - item, chosen - at))
  }

  expect index.add(later) == last
}

// Expects the selection's index to have this many digits and these ends, and to give it back.
fn expect_index(size: Int, selection: [Int], digits: Int, start: Str, end: Str) {
  space = arrangements.selections(size, selection.size)
  index = space.rank(selection)
  text = index.decimal()
  expect text.size == digits and text.starts_with(start) and text.ends_with(end)
  expect space.unrank(index) == selection
}

fn without_fifties(size: Int) -> List<Int> {
  List.filled_by(size, item => item).filter(item => item % 50 != 0)
}

test "all but 40 items have their index, just before and after going by what's left out" {
  expect_index(1_999, without_fifties(1_999), 84, "880607623164", "245056762544")
  expect_index(2_000, without_fifties(2_000), 84, "898588382952", "332132873229")
}

test "32 items have their index, where the proofs end and where the tiles begin" {
  selection = List.filled_by(32, at => 7 + 30 * at)
  expect_index(960, selection, 60, "139506165804", "132172951580")
  expect_index(961, selection, 60, "144170595860", "699378039279")
  expect_index(1_024, selection, 61, "107012203749", "027309444768")
}

// After the long gap, so few selections are left that a float can't tell item 1064 from 1065.
test "a selection that's too close to call is still exact" {
  selection: List<Int> = [
    10, 83, 111, 142, 248, 254, 295, 362, 371, 422, 428, 680, 728, 826, 953, 1064, 2183, 2202, 2211,
    2226, 2254, 2285, 2313, 2322, 2326, 2350, 2361, 2379, 2411, 2421, 2446, 2448, 2449, 2540, 2549,
    2564, 2587, 2601, 2629, 2650, 2655,
  ]
  space = arrangements.selections(2_660, 41)
  expect space.unrank(space.rank(selection)) == selection
}

test "choosing nearly all of a vast number of items is counted at once" {
  size = 1 << 40
  expect arrangements.selections(size, size - 30).total == plain.binomial(size, 30)
}
