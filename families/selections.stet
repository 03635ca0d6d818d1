// Selections of `chosen` of the items 0 to size - 1, each listed in rising order.
import big { Nat }
import ../counting/paths { Paths }
import ../counting/steps { Ranker, Step }
import ../counting/words
import ../rules/binomials
import ../rules/bounds
import ../rules/numbers
import ../rules/shapes { Shape }
import ./selections/by_gap
import ./selections/by_item { Selector }
import ./selections/by_left_out
import ./selections/by_table { Terms }
import ./selections/by_tiles { Tiles }

// The ways to rank and unrank. Each has a file in selections/, and `quickest_method` picks one.
type Method =
  | by_table(Terms)
  | by_tiles(Tiles, Fallback)
  | by_gap
  | by_left_out
  | by_item(Paths<Selector>)

// Tiles can't unrank every index, and leave the rest to one of these.
type Fallback = by_gap | by_item(Paths<Selector>)

pub type Selections {
  pub readonly size: Size,
  pub readonly chosen: Size,
  pub readonly total: Nat,
  method: Method,
}
  claim @total.value() == numbers.binomial(@size, @chosen)
  claim if @method is :by_table(terms) {
    terms.size == @size
      and terms.chosen == @chosen
      and @total.limbs.size == 1
      and @total.limbs[0] == @total.value()
  }

pub spec fn Selections.shape(self) -> Shape { :selections(@size, @chosen) }

// True if ranking and unranking take a way that's proved.
pub spec fn Selections.is_proved(self) -> Bool {
  match @method {
    :by_table(_) | :by_gap | :by_left_out => true
    :by_tiles(_, _) => false
    :by_item(all) => all.is_proved() and all.shape() == @shape() and all.total == @total
  }
}

pub fn Selections.new(size: Size, chosen: Size) -> Selections {
  claim result.size == size and result.chosen == chosen
  claim if bounds.is_modest(size, chosen) { result.is_proved() }

  total = binomial(size, chosen)
  Selections { size, chosen, total, method: quickest_method(size, chosen, total) }
}

fn quickest_method(size: Size, chosen: Size, total: Nat) -> Method {
  if total.bit_length() < 64 and by_table.has_room(size, chosen) {
    :by_table(Terms(size, chosen))
  } else if by_tiles.for_shape(size, chosen, total) is some(tiles) {
    :by_tiles(
      tiles,
      if is_sparse(size, chosen) { :by_gap } else { :by_item(item_paths(size, chosen, total)) },
    )
  } else if is_sparse(size, chosen) {
    :by_gap
  } else if is_nearly_all(size, chosen) {
    :by_left_out
  } else {
    :by_item(item_paths(size, chosen, total))
  }
}

// Going item by item costs a step for each of the `size` items. Going by the gaps costs about
// chosen^2 / 2 cheaper steps, and a few passes for each chosen item. They take the same time here.
fn is_sparse(size: Size, chosen: Size) -> Bool { size / (chosen / 8 + 20) >= chosen }

// True if it's quicker to go by the gaps between the items that are left out. It asks for twice
// the room that `is_sparse` does, since short of that, landmarks can make going by item quicker.
fn is_nearly_all(size: Size, chosen: Size) -> Bool {
  chosen <= size and is_sparse(size / 2, size - chosen)
}

fn item_paths(size: Size, chosen: Size, total: Nat) -> Paths<Selector> {
  claim result.shape() == :selections(size, chosen) and result.total == total
  claim if size <= bounds.short_total_bits and total.value() == numbers.binomial(size, chosen) {
    result.is_proved()
  }

  proof binomials.count_is_binomial(size, chosen, [])
  proof if size <= bounds.short_total_bits {
    binomial_is_below(size, chosen, bounds.short_total_bits)
  }

  Paths<Selector>(Selector(size, chosen), size, chosen, total)
}

fn binomial(size: Size, chosen: Size) -> Nat {
  claim result.value() == numbers.binomial(size, chosen)

  if chosen > size { return Nat.zero() }

  // Choosing what to take is the same as choosing what to leave, so count whichever is fewer.
  fewer = min(chosen, size - chosen)
  var ranker = Ranker()
  for wanted in 1..fewer + 1 {
    invariant ranker.is_exact()
      and ranker.ways() == numbers.binomial(size - fewer + wanted - 1, wanted - 1)

    whole = size - fewer + wanted
    proof numbers.binomial_shares(whole, wanted)
    proof numbers.exact_quotient(ranker.ways() * whole, numbers.binomial(whole, wanted), wanted)
    ranker.prepend(Step { below: 0, weight: wanted, whole })
  }

  proof numbers.binomial_is_symmetric(size, chosen)
  ranker.total()
}

proof fn binomial_is_below(size: Int, chosen: Int, bits: Int) {
  require 0 <= size <= bits, bits >= 1
  claim numbers.binomial(size, chosen) < words.two_to(bits)
  decreases size

  if size >= 2 {
    binomial_is_below(size - 1, chosen - 1, bits - 1)
    binomial_is_below(size - 1, chosen, bits - 1)
  }
}

pub fn has(size: Size, selection: [Int]) -> Bool {
  claim result == Shape.selections(size, selection.size).has(selection)

  var lowest = 0
  for at, item in selection {
    invariant lowest == if at == 0 { 0 } else { selection[at - 1] + 1 }

    if not (lowest <= item < size) { return false }
    lowest = item + 1
  }

  true
}

// Turns a count of the earlier selections into a count of the later ones, or back.
pub fn mirrored(total: Nat, index: Nat) -> Nat {
  claim result.value() == total.value() - 1 - index.value()

  total.checked_sub(index.add(Nat.from_u64(1))) else panic("the index isn't below the total")
}

inline fn Selections.mirrored_word(self, index: u64) -> u64 { @total.limbs[0] - 1 - index }

pub fn Selections.rank(self, selection: [Int]) -> Nat {
  proved require @shape().has(selection)
  claim if @is_proved() { result.value() == @shape().index_of(selection) }

  proof binomials.earlier_and_later(@size, @chosen, selection)
  match @method {
    :by_table(terms) => Nat.from_u64(@mirrored_word(u64(terms.count_later(selection))))
    :by_tiles(tiles, _) => mirrored(@total, tiles.count_later(selection))
    :by_gap => mirrored(@total, by_gap.count_later(@size, selection))
    :by_left_out => by_left_out.rank(@size, selection)
    :by_item(all) => all.rank(selection)
  }
}

pub fn Selections.unrank(self, index: Nat) -> List<Int> {
  proved require index.value() < @total.value()
  claim if @is_proved() { @shape().is_at(result, index.value()) } by {
    if @shape().has(result) { binomials.earlier_and_later(@size, @chosen, result) }
  }

  match @method {
    :by_table(terms) => terms.with_later(Int(@mirrored_word(index.limbs.first() else 0)))
    :by_tiles(tiles, fallback) => {
      later = mirrored(@total, index)
      tiles.with_later(later) else match fallback {
        :by_gap => by_gap.with_later(@size, @chosen, later)
        :by_item(all) => all.unrank(index)
      }
    }
    :by_gap => by_gap.with_later(@size, @chosen, mirrored(@total, index))
    :by_left_out => by_left_out.unrank(@size, @chosen, index)
    :by_item(all) => all.unrank(index)
  }
}
