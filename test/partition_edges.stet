// Unranks both sides of every choice in a typical partition, for thousands of shapes.
//
// Only partitions have no slower way to fall back on when a guess is too low. Rounding can do that
// to just a few edges in a million, so this tries far more of them than shapes.stet has time for.
//
//     partition_edges [LARGEST_SIZE [SEED]]
import arrangements
import big { Nat }
import random { Rng }
import ./helpers/nats { nat }
import ./plain/model { Model }

const default_largest_size = 75

data Mismatch { space: Text, index: Nat }

// Returns an index that doesn't unrank to its own partition, if it finds one.
fn wrong_index(edit rng: Rng, size: Int, fewest: Int, most: Int) -> Nat? {
  space = arrangements.partitions(size, fewest, most)
  plain = Model(:partitions(size, fewest, most))
  typical = space.unrank(plain.some_index(edit rng))
  for end in 1..=size {
    edge = plain.count_before(typical[..end])
    for index in [edge, edge.checked_sub(nat(1)) else edge] {
      if space.rank(space.unrank(index)) != index { return index }
    }
  }

  none
}

fn main() {
  numbers = Env.args().map(arg => arg.to_int() else panic("an argument isn't a number"))
  var rng = random.new(numbers.get(1) else 0)
  for size in 1..=(numbers.get(0) else default_largest_size) {
    for most in 1..=size {
      for fewest in [1, most / 2, most] {
        if wrong_index(edit rng, size, fewest, most) is some(index) {
          fail Mismatch { space: "partitions({size}, {fewest}, {most})", index }
        }
      }
    }
  }
}
