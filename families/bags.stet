// A bag of numbers that are drawn one at a time, for orderings with repeats and for groupings.
import ../counting/choices { Choice, Chooser }
import ../counting/digits { to_int }
import ../counting/factorials { Factorials }
import ../counting/weights { Weights }

// Number n is in the bag sizes[n] times. If its weight is more than that, it also stands for later
// numbers that can't be drawn until it has been.
pub type Bag { weights: Weights, sizes: List<F64>, length: Size, drawn: Size = 0 }

pub fn Bag.new(sizes: [Int], weights: [Int]) -> Bag {
  Bag { weights: Weights(weights), sizes: sizes.map(size => F64(size)), length: sizes.sum() }
}

// Finishes the draw of a number that had this weight, and has had 1 taken from it.
inline fn Bag.count_draw(edit self, number: Int, weight: F64) {
  passed_on = weight - @sizes[number]
  if passed_on > 0.0 { @weights.pass_on(number, passed_on) }
  @drawn += 1
}

// Positions are multiplied and never divided, so a guess has to stop before they overflow.
const max_doubt = 1e200

pub Bag is Chooser {
  inline fn choose(edit self, part: Int, edit arrangement: [Int]) -> Choice {
    draw = @weights.draw(F64(part), 1.0, 0.0) else panic("a part is outside the bag")
    arrangement[@drawn] = draw.kind
    @count_draw(draw.kind, draw.weight)
    Choice { below: draw.below, weight: draw.weight }
  }

  inline fn guess(edit self, position: F64, end: Size, edit arrangement: [Int], made: fn(Choice)) {
    var rest = position, width = 1.0, doubt = choices.roughness, left = F64(@length - @drawn)
    while @drawn < @length - end and doubt < max_doubt {
      doubt *= left
      draw = @weights.draw(rest * left, width, doubt) else break
      rest = draw.rest
      width *= draw.weight
      left -= 1.0
      arrangement[@drawn] = draw.kind
      @count_draw(draw.kind, draw.weight)
      made(Choice { below: draw.below, weight: draw.weight })
    }
  }

  inline fn follow(edit self, arrangement: [Int]) -> Choice {
    number = arrangement[@drawn]
    weight = @weights.leaves[number]
    below = @weights.remove(number)
    @count_draw(number, weight)
    Choice { below, weight }
  }

  fn factorials(self) -> Factorials {
    var product = Factorials()
    for number, weight in @weights.leaves {
      size = @sizes[number]
      if weight <= size {
        product.include(to_int(weight))
      } else {
        // The numbers that this one stands for have to begin in order.
        product.include(to_int(size), to_int(weight / size))
        product.include(to_int(weight / size))
      }
    }

    product
  }
}
