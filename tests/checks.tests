// What has to hold of every space, whatever its family.
import arrangements { IndexOutOfRange, NotAnArrangement, Range, Space }
import big { Nat }
import random
import ../test/helpers/nats { nat }
import ./plain

pub fn range(start: Int, end: Int) -> Range { Range { start: nat(start), end: nat(end) } }

// Tries every list of `length` numbers below `base`, and expects the space to hold just those that
// pass `belongs`, in the same order.
pub fn expect_exactly(space: Space, length: Int, base: Int, belongs: fn([Int]) -> Bool) {
  var index = 0, listed = List<List<Int>>()
  for list in plain.all_lists(length, base) {
    if belongs(list) {
      expect space.rank(list) == nat(index) and space.unrank(nat(index)) == list
      expect not space.has(list + [0])
      for at in 0..length { expect not space.has(list[..at] + [-1] + list[at + 1..]) }
      if length > 0 { expect not space.has(list[..length - 1]) }
      index += 1
      listed.push(list)
    } else {
      expect space.rank(list) fails NotAnArrangement {}
    }
  }

  expect space.length == length and space.total == nat(index)
  for beyond in [nat(index), nat(index + 1), nat(1).shl(64)] {
    expect space.unrank(beyond) fails IndexOutOfRange {}
  }

  for parts in [1, 3, index + 1] {
    expect space.split(parts).flat_map(range => walked(space, range)) == listed
  }

  shuffle = space.shuffle(u64(length + base))
  var walk = shuffle.walk(shuffle.sample(nat(index + 1))), shuffled = List<List<Int>>()
  while walk.advance() {
    expect shuffle.position_of(walk.current) == nat(shuffled.size)
    shuffled.push(walk.current)
  }

  expect shuffled.sorted() == listed
}

fn walked(space: Space, range: Range) -> List<List<Int>> {
  var walk = space.walk(range), visited = List<List<Int>>()
  while walk.advance() { visited.push(walk.current) }
  visited
}

// Expects a short walk from this index to visit what unranking gives.
pub fn expect_walk(space: Space, start: Nat) {
  var expected = List<List<Int>>(), end = start
  while expected.size < 6 and end != space.total {
    expected.push(space.unrank(end))
    end = end.add(nat(1))
  }

  expect walked(space, Range { start, end }) == expected
}

// Returns some index that's below the total.
pub fn some_index(total: Nat, seed: Int) -> Nat {
  var rng = random.new(seed)
  noise = Nat.from_bytes(List.filled_by(total.bit_length() / 8 + 2, _ => u8(rng.below(256))))
  (noise.div_rem(total) else panic("the space is empty")).remainder
}

// For a space that's too large to list. It compares the total and one arrangement with what
// `count_starting_with` says, and then tries the two indexes where a prefix of it begins.
pub fn expect_counts(space: Space, seed: u32, count_starting_with: fn([Int]) -> Nat) {
  expect space.total == count_starting_with([])
  index = some_index(space.total, seed)
  arrangement = space.unrank(index)
  expect space.rank(arrangement) == index
  expect count_starting_with(arrangement) == nat(1)
  expect plain.rank(arrangement, count_starting_with) == index

  prefix = arrangement[..Int(seed) % (arrangement.size + 1)]
  boundary = plain.rank(prefix, count_starting_with)
  first = space.unrank(boundary)
  expect first[..prefix.size] == prefix and space.rank(first) == boundary
  if boundary.checked_sub(nat(1)) is some(before) {
    previous = space.unrank(before)
    expect previous[..prefix.size] < prefix and space.rank(previous) == before
    expect_walk(space, before)
  }
}
