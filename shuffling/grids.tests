import ../test/helpers/nats { last_index, nat }
import ../tests/checks
import ../tests/plain

fn small(number: Nat) -> Int { Int(number.to_u64() else panic("the number is too large")) }

fn Grid.indexes(self, count: Int) -> List<Int> {
  List.filled_by(count, position => small(@index_at(nat(position))))
}

test "README.md's examples are right" {
  expect Grid(0, nat(24)).indexes(6) == [6, 20, 22, 2, 13, 23]
  expect "{Grid(u64.max_value(), nat(10).pow(30)).index_at(nat(0))}"
    == "411210655774098483226495030813"
}

test "every index is at one position, which it gives back" (seed: u64, total: u8) {
  grid = Grid(seed, nat(total))
  indexes = grid.indexes(total)
  expect indexes.sorted() == List.filled_by(total, index => index)
  for position, index in indexes { expect grid.position_of(nat(index)) == nat(position) }
}

// Around a power of two, the last row is nearly full, or empty, or nearly so.
test "long numbers come back, from the first row and the last" (seed: u64, extra: u8) {
  power = nat(1).shl(each(32, 63, 64, 65, 95, 96, 128, 160, 8_000))
  total = (try power.checked_sub(nat(2))).add(nat(extra))
  grid = Grid(seed, total)
  for number in [nat(0), checks.some_index(total, extra), last_index(total)] {
    index = grid.index_at(number)
    position = grid.position_of(number)
    expect index.compare(total) < 0 and grid.position_of(index) == number
    expect position.compare(total) < 0 and grid.index_at(position) == number
  }
}

// Expects each outcome to come up about `mean` times, to within five standard deviations.
fn expect_even(tally: Map<List<Int>, Int>, outcomes: Int, mean: Int) {
  expect tally.size == outcomes
  for _, count in tally { expect (count - mean).pow(2) <= 25 * mean }
}

test "every order of a few numbers is as likely as another" {
  total = each(2..=5)
  orders = small(plain.factorial(total))
  var tally = Map<List<Int>, Int>()
  for seed in 0..200 * orders { tally.increment(Grid(u64(seed), nat(total)).indexes(total)) }
  expect_even(tally, orders, 200)
}

test "neighboring positions, and neighboring seeds, hold unrelated indexes" {
  total = each(2, 3, 9, 16, 17)
  var positions = Map<List<Int>, Int>(), seeds = Map<List<Int>, Int>()
  for seed in 0..100 * total * (total - 1) {
    positions.increment(Grid(u64(seed), nat(total)).indexes(2))
  }

  for seed in 0..100 * total * total {
    seeds.increment([seed, seed + 1].flat_map(one => Grid(u64(one), nat(total)).indexes(1)))
  }

  expect_even(positions, total * (total - 1), 100)
  expect_even(seeds, total * total, 100)
}

test "each bit of an index changes half the time, from one position or seed to the next" {
  bits = each(20, 33, 64, 97, 300)
  total = nat(1).shl(bits)
  by_seed = each(false, true)
  indexes = List.filled_by(1_601, n => {
    if by_seed { Grid(u64(n), total).index_at(nat(0)) } else { Grid(0, total).index_at(nat(n)) }
  })

  for bit in 0..bits {
    var changes = 0
    for n in 0..1_600 {
      changes += Int(indexes[n].has_bit(bit) != indexes[n + 1].has_bit(bit))
    }

    expect 700 <= changes <= 900
  }
}

// Sums up the indexes at four positions, for three seeds and each total from 1 to 40 above `base`.
fn fingerprint(base: Nat) -> Int {
  var sum = 0
  for extra in 1..=40 {
    total = base.add(nat(extra))
    for seed in [0, 1, u64.max_value()] {
      for position in [nat(0), total.shr(2), total.shr(1), last_index(total)] {
        index = Grid(seed, total).index_at(position)
        division = index.add(nat(sum * 31)).div_rem(nat(1_000_000_007)) else panic("it's 0")
        sum = small(division.remainder)
      }
    }
  }

  sum
}

// test/shuffle_recipe.py works these out from README.md. Users rely on them, so they can't change.
test "positions hold the indexes that the recipe gives" {
  expect fingerprint(nat(0).pow(1)) == 760_948_417
  expect fingerprint(nat(2).pow(6)) == 744_917_558
  expect fingerprint(nat(2).pow(16)) == 839_558_300
  expect fingerprint(nat(2).pow(31)) == 384_104_622
  expect fingerprint(nat(2).pow(32)) == 489_886_141
  expect fingerprint(nat(2).pow(63)) == 405_997_430
  expect fingerprint(nat(2).pow(64)) == 478_549_069
  expect fingerprint(nat(2).pow(95)) == 485_669_331
  expect fingerprint(nat(2).pow(96)) == 365_815_525
  expect fingerprint(nat(2).pow(159)) == 661_522_324
  expect fingerprint(nat(3).pow(10)) == 88_073_598
  expect fingerprint(nat(3).pow(40)) == 512_086_179
  expect fingerprint(nat(3).pow(200)) == 525_259_267
  expect fingerprint(nat(10).pow(3_000)) == 532_982_930
}
