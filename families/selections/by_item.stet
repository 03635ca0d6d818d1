// Makes a selection by taking or passing over each item in turn.
//
// With `left` items to go, of which `wanted` are still to be taken, wanted/left of the selections
// take the next one, and those come first.
import ../../counting/choices { Choice, Chooser, Progress }
import ../../counting/digits { to_int }
import ../../counting/factorials { Factorials }
import ../../rules/binomials
import ../../rules/floats { max_exact }
import ../../rules/numbers { binomial }
import ../../rules/shapes { Shape }

part proofs/by_item

pub type Selector { size: Size, chosen: Size, left: Int, wanted: Int }

pub fn Selector.new(size: Size, chosen: Size) -> Selector {
  claim result.shape() == :selections(size, chosen) and (size > max_exact or result.is_start(size))

  Selector { size, chosen, left: size, wanted: chosen }
}

// Choices can't be predicted, so they're worked out with a mask and not a branch.
inline fn Selector.decide(edit self, is_taken: Bool) -> Choice {
  claim self == Selector { ..old self, left: old @left - 1, wanted: old @wanted - Int(is_taken) }
  claim result.below == F64(if is_taken { 0 } else { old @wanted })
  claim result.weight == F64(if is_taken { old @wanted } else { old @left - old @wanted })

  passes = Int(is_taken) - 1
  below = @wanted & passes
  weight = (@wanted ^ below) | ((@left - @wanted) & passes)
  @wanted -= Int(is_taken)
  @left -= 1
  Choice { below: F64(below), weight: F64(weight) }
}

// If the item is then passed over, the next one takes its place.
inline fn Selector.write_item(self, edit selection: [Int]) {
  selection[@chosen - @wanted] = @size - @left
}

const full_width = 1 << 62

pub Selector is Chooser {
  spec fn shape(self) -> Shape { :selections(@size, @chosen) }

  spec fn is_start(self, choices: Int) -> Bool {
    @left == @size and choices == @size and @wanted == @chosen and @size <= max_exact
  }

  spec fn progress(self, list: [Int]) -> Progress? {
    claim if @is_start(@left) and list.size >= @chosen and @shape().count([]) > 0 {
      result == Progress { left: @left, passed: 0, ways: @shape().count([]) }
    } by {
      binomials.count_is_binomial(@size, @chosen, [])
    }

    claim if result is some(end) and end.left == 0 {
      end.ways == 1 and @shape().is_at(list[..@chosen], end.passed)
    } by {
      binomials.earlier_and_later(@size, @chosen, list[..@chosen])
    }

    if not (0 <= @wanted <= @left <= @size <= max_exact and @wanted <= @chosen <= list.size) {
      return none
    }

    start = list[..@chosen - @wanted]
    if not Shape.selections(@size - @left, start.size).has(start) { return none }
    ways = binomial(@left, @wanted)
    Progress {
      left: @left,
      passed: binomial(@size, @chosen) - binomials.count_later(@size, @chosen, start) - ways,
      ways,
    }
  }

  spec fn can_follow(self, selection: [Int]) -> Bool {
    @shape().has(selection) and (selection.get(@chosen - @wanted) else @size) >= @size - @left
  }

  inline fn choose(edit self, part: Int, edit selection: [Int]) -> Choice {
    claim @shape() == (old self).shape()
    claim if (old self).progress(old selection) is some(from) and 0 <= part < from.left {
      @progress(selection) is some(to) and result.leads(from, to) and result.keeps(part)
    } by {
      decides(old self, self, old selection, selection, part < old @wanted)
    }

    @write_item(edit selection)
    @decide(part < @wanted)
  }

  inline fn guess(edit self, position: F64, end: Size, edit selection: [Int], made: fn(Choice)) {
    var doubt = u64(to_int(choices.roughness * F64(full_width)))
    var rest = u64(to_int(position * F64(full_width))), width = u64(full_width)
    if rest >= width { return }
    while @left > end {
      // This is rounded down, by at most `left`.
      taking = width.mul_high(u64(@wanted) * (u64.max_value() / u64(@left)))
      doubt += u64(@left)
      is_taken = rest < taking
      rest -= if is_taken { 0 } else { taking }
      if rest < doubt { break }
      width = taking ^ ((taking ^ (width - taking)) & u64.wrap(Int(is_taken) - 1))
      @write_item(edit selection)
      made(@decide(is_taken))
    }
  }

  inline fn follow(edit self, selection: [Int]) -> Choice {
    claim @shape() == (old self).shape()
    claim if (old self).progress(selection) is some(from)
        and from.left > 0
        and (old self).can_follow(selection) {
      @progress(selection) is some(to) and result.leads(from, to) and @can_follow(selection)
    } by {
      decides(old self, self, selection, selection, @wanted < old @wanted)
    }

    @decide((selection.get(@chosen - @wanted) else -1) == @size - @left)
  }

  inline fn factorials(self) -> Factorials {
    var product = Factorials()
    product.include(@wanted)
    product.include(@left - @wanted)
    product
  }
}
