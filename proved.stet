// The rules that take several calls. A space that isn't `is_proved()` is only tested for them.
import big { Nat }
import json { Json }
import ./arrangements { Kinds, LongNat, LongRange, Range, Shuffle, Space }
import ./rules/listing
import ./rules/order
import ./rules/recipe

pub fn index_comes_back(space: Space, index: Nat) -> Nat {
  claim if space.is_proved() and index.value() < space.total.value() {
    succeeds and result.value() == index.value()
  }

  space.rank(space.unrank(index))
}

// So no two arrangements share an index, and none has one that's rejected.
pub fn arrangement_comes_back(space: Space, list: [Int]) -> List<Int> {
  spec is_known = space.is_proved() and space.shape.has(list)
  claim if is_known { succeeds and result == list }

  proof if is_known { order.every_index_is_below_the_count(space.shape, list) }
  found = space.unrank(space.rank(list))
  proof if is_known {
    order.indexes_follow_dictionary_order(space.shape, list, found)
  }

  found
}

pub fn has_lower_rank(space: Space, a: [Int], b: [Int]) -> Bool {
  spec is_known = space.is_proved() and space.shape.has(a) and space.shape.has(b)
  claim if is_known { succeeds and result == (a < b) }

  proof if is_known { order.indexes_follow_dictionary_order(space.shape, a, b) }
  space.rank(a).compare(space.rank(b)) < 0
}

// In any space, a walk never goes back, and never passes over an arrangement.
pub fn two_steps(take walk: arrangements.Walk) -> (List<Int>, List<Int>)? {
  spec shape = (old walk).shape
  claim (result is not none) == ((old walk).left() >= 2)
  claim if result is some((first, second)) {
    first < second and every other: List<Int> { not (shape.has(other) and first < other < second) }
  }

  if not walk.advance() { return none }
  first = copy walk.current
  if not walk.advance() { return none }
  second = copy walk.current
  proof order.indexes_follow_dictionary_order(shape, first, second)
  prove every other: List<Int> {
    if shape.has(other) { not (first < other < second) }
  } by {
    order.indexes_follow_dictionary_order(shape, first, other)
    order.indexes_follow_dictionary_order(shape, other, second)
  }

  (first, second)
}

// A walk visits the arrangement at each index of its range, in order, and nothing else.
pub fn walked(space: Space, range: Range) -> List<List<Int>> {
  claim if succeeds { result.size == range.exact_size() }
  claim if succeeds and space.is_proved() {
    every step, list in result { space.shape.is_at(list, range.start.value() + step) }
  }

  var walk = space.walk(range), visited = List<List<Int>>()
  while walk.advance() {
    invariant walk.shape == space.shape and visited.size + walk.left() == range.exact_size()
    invariant if space.is_proved() {
      (walk.left() == 0 or walk.upcoming() == range.start.value() + visited.size)
        and every step, list in visited { space.shape.is_at(list, range.start.value() + step) }
    }

    visited.push(walk.current)
  }

  visited
}

// In any space, no two positions hold the same index, and none holds one that's rejected.
pub fn position_comes_back(shuffle: Shuffle, position: Nat) -> Nat {
  spec is_valid = position.value() < shuffle.space.total.value()
  claim if is_valid { succeeds and result.value() == position.value() }

  proof if is_valid { shuffle.is_one_to_one(position.value()) }
  shuffle.position_of_index(shuffle.index_at(position))
}

// In any space, every index is at some position.
pub fn shuffled_index_comes_back(shuffle: Shuffle, index: Nat) -> Nat {
  spec is_valid = index.value() < shuffle.space.total.value()
  claim if is_valid { succeeds and result.value() == index.value() }

  proof if is_valid { shuffle.is_one_to_one(index.value()) }
  shuffle.index_at(shuffle.position_of_index(index))
}

pub fn position_comes_back_from_arrangement(shuffle: Shuffle, position: Nat) -> Nat {
  spec is_known = shuffle.space.is_proved() and position.value() < shuffle.space.total.value()
  claim if is_known { succeeds and result.value() == position.value() }

  proof if is_known { shuffle.is_one_to_one(position.value()) }
  shuffle.position_of(shuffle.arrangement_at(position))
}

pub fn shuffled_arrangement_comes_back(shuffle: Shuffle, list: [Int]) -> List<Int> {
  spec shape = shuffle.space.shape
  spec is_known = shuffle.space.is_proved() and shape.has(list)
  claim if is_known { succeeds and result == list }

  proof if is_known {
    order.every_index_is_below_the_count(shape, list)
    shuffle.is_one_to_one(shape.index_of(list))
  }

  found = shuffle.arrangement_at(shuffle.position_of(list))
  proof if is_known { order.indexes_follow_dictionary_order(shape, list, found) }
  found
}

// Whatever the seed, the listed indexes come first, in their order.
pub fn listed_come_first(space: Space, seed: u64, indexes: [Nat], at: Size) -> Nat {
  spec listed = listing.without_repeats(indexes)
  spec is_valid = at < listed.size
    and every index in indexes { index.value() < space.total.value() }
  claim if is_valid { succeeds and result.value() == listed[at].value() }
  claim if is_valid and indexes.all_distinct(index => index) {
    succeeds and result.value() == indexes[at].value()
  }

  shuffle = space.shuffle_starting_with(seed, indexes)
  proof if is_valid {
    recipe.is_one_to_one(seed, space.total.value(), listed[at].value())
    listing.is_one_to_one(shuffle.moved(), space.total.value(), shuffle.moved()[at])
  }

  shuffle.index_at(Nat.from_u64(u64(at)))
}

// Two indexes that aren't listed come in the same order as they do without the list.
pub fn others_keep_their_order(shuffle: Shuffle, a: Nat, b: Nat) -> Bool {
  spec is_valid = max(a.value(), b.value()) < shuffle.space.total.value()
    and not (shuffle.listed.has(a) or shuffle.listed.has(b))
  claim if is_valid { succeeds and result }

  proof if is_valid {
    shuffle.unlisted_keep_their_order(a, b)
    shuffle.unlisted_keep_their_order(b, a)
  }

  comes_before(shuffle, a, b) == comes_before(shuffle.space.shuffle(shuffle.seed), a, b)
}

fn comes_before(shuffle: Shuffle, a: Nat, b: Nat) -> Bool {
  shuffle.position_of_index(a).compare(shuffle.position_of_index(b)) < 0
}

// Wherever a shuffled walk stops, it and the walk that takes over visit each position once.
pub fn handed_on(shuffle: Shuffle, range: Range, steps: Size) -> List<Nat> {
  claim fails == (range.end.value() > shuffle.space.total.value())
  claim if succeeds {
    result.size == range.exact_size()
      and every step, position in result { position.value() == range.start.value() + step }
  }

  var walk = shuffle.walk(range), visited = List<Nat>()
  while walk.advance() {
    invariant walk.end_position() == range.end.value()
    invariant walk.upcoming() == range.start.value() + visited.size

    visited.push(walk.position)
    if visited.size == steps {
      rest = walk.rest()
      walk = shuffle.walk(rest)
    }
  }

  visited
}

// The record that README.md saves a walk in.
data Saved is Json { seed: u64, listed: List<LongNat>, rest: LongRange }

// What's saved reads back exactly, however many digits it has.
pub fn saved_walk_comes_back(seed: u64, listed: [Nat], rest: Range) -> (u64, List<Nat>, Range)? {
  claim result is some(loaded) and loaded.0 == seed and loaded.1 == listed and loaded.2 == rest

  text =
    json.encode(Saved { seed, listed: listed.map(index => LongNat(index)), rest: LongRange(rest) })
  saved = try json.try_decode<Saved>(text)
  (saved.seed, saved.listed.map(index => index.number), saved.rest.range())
}

// A generic claim is only proved for the types that it's used with. Floats are the hard case, since
// a NaN isn't equal to itself.
pub fn items_come_back(floats: [F64], numbers: [Int], texts: [Text]) -> Bool {
  claim result

  come_back(floats) and come_back(numbers) and come_back(texts)
}

fn come_back<T: Owned + Ordered + Equal + Copy>(items: [T]) -> Bool {
  claim result

  kinds = Kinds<T>.of(items)
  kinds.numbers(items) is some(numbers) and kinds.items(numbers) == items
}
