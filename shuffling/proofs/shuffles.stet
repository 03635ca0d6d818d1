// Joins what's proved of the recipe to what's proved of a list.
part of shuffles

pub proof fn Shuffle.is_one_to_one(self, number: Int) {
  require 0 <= number < @space.total.value()
  claim 0 <= @exact_index(number) < @space.total.value()
  claim 0 <= @exact_position(number) < @space.total.value()
  claim @exact_position(@exact_index(number)) == number
  claim @exact_index(@exact_position(number)) == number

  total = @space.total.value()
  listing.is_one_to_one(@moved(), total, number)
  recipe.is_one_to_one(@seed, total, listing.usual_at(@moved(), number))
  recipe.is_one_to_one(@seed, total, number)
  listing.is_one_to_one(@moved(), total, recipe.position_of(@seed, total, number))
}

pub proof fn Shuffle.unlisted_keep_their_order(self, a: Nat, b: Nat) {
  require max(a.value(), b.value()) < @space.total.value(), not @listed.has(a), not @listed.has(b)

  spec total = @space.total.value()
  spec usual_a = recipe.position_of(@seed, total, a.value())
  spec usual_b = recipe.position_of(@seed, total, b.value())
  claim if usual_a == usual_b { @exact_position(a.value()) == @exact_position(b.value()) }
  claim if usual_a < usual_b { @exact_position(a.value()) < @exact_position(b.value()) }

  unlisted_is_unmoved(@seed, total, @listed, a)
  unlisted_is_unmoved(@seed, total, @listed, b)
  if usual_a < usual_b { listing.unmoved_keep_their_order(@moved(), usual_a, usual_b) }
}

proof fn unlisted_is_unmoved(seed: u64, total: Int, listed: [Nat], index: Nat) {
  require every other in listed { other.value() < total }
  require index.value() < total, not listed.has(index)
  claim not usual_positions(seed, total, listed).has(recipe.position_of(seed, total, index.value()))

  recipe.is_one_to_one(seed, total, index.value())
  prove every other in listed {
    recipe.position_of(seed, total, other.value()) != recipe.position_of(seed, total, index.value())
  } by {
    // One position can't lead back to two indexes.
    recipe.is_one_to_one(seed, total, other.value())
    index.equals_by_value(other)
  }
}

proof fn listed_have_positions(seed: u64, total: Int, listed: [Nat]) {
  require listed.all_distinct(index => index), every index in listed { index.value() < total }

  spec all = recipe.grid(seed, total)
  claim every index in listed { all.has(all.cell_of(index.value())) }
  claim listing.are_positions(usual_positions(seed, total, listed), total)

  if listed.last() is some(last) {
    listed_have_positions(seed, total, listed[..listed.size - 1])
    unlisted_is_unmoved(seed, total, listed[..listed.size - 1], last)
    recipe.number_has_cell(seed, total, last.value())
    recipe.is_one_to_one(seed, total, last.value())
  }
}
