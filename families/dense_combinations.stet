// Makes a selection by taking or passing over each item in turn.
//
// With m items left, of which r are still to be taken, r/m of the selections take the next one, and
// those come first.
import ../counting/choices { Choice, Chooser }
import ../counting/digits { to_int }
import ../counting/factorials { Factorials }

pub type Selector { size: Size, chosen: Size, left: Int, wanted: Int }

pub fn Selector.new(size: Size, chosen: Size) -> Selector {
  Selector { size, chosen, left: size, wanted: chosen }
}

// Choices can't be predicted, so they're worked out with a mask and not a branch.
inline fn Selector.decide(edit self, is_taken: Bool) -> Choice {
  passes = Int(is_taken) - 1
  below = @wanted & passes
  weight = (@wanted ^ below) | ((@left - @wanted) & passes)
  @wanted -= Int(is_taken)
  @left -= 1
  Choice { below: F64(below), weight: F64(weight) }
}

// If the item is then passed over, the next one takes its place.
inline fn Selector.write_item(self, edit selection: [Int]) {
  selection[@chosen - @wanted] = @size - @left
}

const full_width = 1 << 62

pub Selector is Chooser {
  inline fn choose(edit self, part: Int, edit selection: [Int]) -> Choice {
    @write_item(edit selection)
    @decide(part < @wanted)
  }

  inline fn guess(edit self, position: F64, end: Size, edit selection: [Int], made: fn(Choice)) {
    var doubt = u64(to_int(choices.roughness * F64(full_width)))
    var rest = u64(to_int(position * F64(full_width))), width = u64(full_width)
    if rest >= width { return }
    while @left > end {
      // This is rounded down, by at most `left`.
      taking = width.mul_high(u64(@wanted) * (u64.max_value() / u64(@left)))
      doubt += u64(@left)
      is_taken = rest < taking
      rest -= if is_taken { 0 } else { taking }
      if rest < doubt { break }
      width = taking ^ ((taking ^ (width - taking)) & u64.wrap(Int(is_taken) - 1))
      @write_item(edit selection)
      made(@decide(is_taken))
    }
  }

  inline fn follow(edit self, selection: [Int]) -> Choice {
    @decide((selection.get(@chosen - @wanted) else -1) == @size - @left)
  }

  inline fn factorials(self) -> Factorials {
    var product = Factorials()
    product.include(@wanted)
    product.include(@left - @wanted)
    product
  }
}
