// A bag of numbers that are drawn one at a time, for orderings with repeats and for groupings.
import ../counting/choices { Choice, Chooser }
import ../counting/weights { Weights }

// Number n is in the bag sizes[n] times. If its weight is more than that, it also stands for later
// numbers that can't be drawn until it has been.
pub type Bag { weights: Weights, sizes: List<F64>, drawn: Size = 0 }

pub fn Bag.new(sizes: [Int], weights: [Int]) -> Bag {
  Bag { weights: Weights(weights), sizes: sizes.map(size => F64(size)) }
}

inline fn Bag.draw(edit self, number: Int) -> Choice {
  weight = @weights.leaves[number]
  passed_on = weight - @sizes[number]
  var change = -1.0
  if passed_on > 0.0 {
    _ = @weights.add(number + 1, passed_on)
    change -= passed_on
  }

  @drawn += 1
  Choice { number, below: @weights.add(number, change), weight }
}

pub Bag is Chooser {
  inline fn find(self, position: F64, unit: F64) -> Choice {
    (number, below) = @weights.find(position, unit)
    Choice { number, below, weight: @weights.leaves.get(number) else 0.0 }
  }

  inline fn make(edit self, choice: Choice, edit arrangement: [Int]) {
    arrangement[@drawn] = choice.number
    _ = @draw(choice.number)
  }

  inline fn follow(edit self, arrangement: [Int]) -> Choice { @draw(arrangement[@drawn]) }
}
