import arrangements { Kinds }
import random
import sim
import tasks
import ../test/helpers/nats { nat }

test "MISSISSIPPI's place among its anagrams" {
  letters = Kinds<u8>.of("MISSISSIPPI")
  space = arrangements.orderings_with_repeats(letters.counts)
  expect letters.counts == [4, 1, 2, 4] and space.total == nat(34_650)
  expect space.rank(try letters.numbers("MISSISSIPPI")) == nat(13_736)
  expect letters.items(space.unrank(nat(0))).utf8() == "IIIIMPPSSSS"
  expect letters.numbers(each("A", "N", "Z")) is none
}

type Call = open | close | flush

test "an ordering of items depends on their values, and not on which copy is where" (
  calls: List<Call>,
  seed: u32,
) {
  names: List<Text> = calls.map(call => "{call.name}")
  var shuffled = copy names, rng = random.new(seed)
  rng.shuffle(edit shuffled)
  kinds = Kinds<Text>.of(shuffled)
  space = arrangements.orderings_with_repeats(kinds.counts)
  index = space.rank(try kinds.numbers(names))
  expect kinds.items(space.unrank(index)) == names
  expect kinds.items(space.unrank(nat(0))) == names.sorted()
}

test "two NaNs aren't taken for two kinds" {
  sim.allow_panics(1)
  nans = [F64.nan(); 2]
  expect tasks.isolated(() => Kinds<F64>.of(nans).counts) fails tasks.StopReport { .. }
}

test "0.0 and -0.0 are one kind, and their bits keep them apart" {
  floats = [-0.0, 1.5, 0.0]
  kinds = Kinds<F64>.of(floats)
  expect kinds.counts == [2, 1] and kinds.items([0])[0].bits() == u64(1) << 63
  expect Kinds<u64>.of(floats.map(float => float.bits())).counts == [1, 1, 1]
}

test "a number that stands for no kind is refused" {
  sim.allow_panics(1)
  kinds = Kinds<Int>.of([7, 7, 9])
  expect tasks.isolated(() => kinds.items([2])) fails tasks.StopReport { .. }
}
