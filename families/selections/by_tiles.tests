import random
import ../../test/helpers/nats { nat }
import ../../tests/checks
import ../../tests/plain

fn plain_later(size: Int, selection: [Int]) -> Nat {
  var later = nat(0)
  for at, item in selection {
    later = later.add(plain.binomial(size - 1 - item, selection.size - at))
  }

  later
}

// Most of a spread-out selection's terms have tiles, and those of the others don't.
type Spread = everywhere | low | high | then_first | then_last

test "tiles agree with the binomial formula" (pick: u8, gap: u16, spread: Spread, seed: u32) {
  chosen = 1 + Int(pick % 70)
  size = chosen * (20 + Int(gap % 200))
  var rng = random.new(seed), items = Set<Int>()
  while items.size < chosen {
    items.add(match spread {
      :low => rng.below(size / 4)
      :high => size - 1 - rng.below(size / 4)
      else => rng.below(size)
    })
  }

  var selection = items.keys().sorted()
  for at in 1 + rng.below(chosen)..chosen {
    if spread is :then_first { selection[at] = selection[at - 1] + 1 }
    if spread is :then_last { selection[at] = size - chosen + at }
  }

  tiles = Tiles(size, chosen, 4 + rng.below(20))
  later = plain_later(size, selection)
  expect tiles.count_later(selection) == later
  if tiles.with_later(later) is some(found) { expect found == selection }
}

test "typical indexes are seldom too close to call" {
  tiles = Tiles(10_000, 60, 16)
  total = plain.binomial(10_000, 60)
  for seed in 0..100 {
    expect tiles.with_later(checks.some_index(total, seed)) is not none
  }
}

// A wrong last item has no later guess to give it away, so only the last check sees it.
test "a wrong guess is never returned" (seed: u32) {
  later = checks.some_index(plain.binomial(10_000, 40), seed)
  var tiles = Tiles(10_000, 40, 16)
  tiles.logs[each(1, 2, 20, 40)] += each(-1.0, -0.01, 0.01, 1.0)
  if tiles.with_later(later) is some(found) { expect plain_later(10_000, found) == later }
}
