// A bag of numbers that are drawn one at a time, for orderings with repeats and for groupings.
import ../counting/choices { Choice, Chooser, Progress }
import ../counting/digits { to_int }
import ../counting/factorials { Factorials }
import ../counting/weights { Weights }
import ../rules/draws
import ../rules/floats
import ../rules/order
import ../rules/shapes { Shape }
import ../rules/starts

part proofs/bags

// Number n is in the bag sizes[n] times. If its weight is more than that, it also stands for later
// numbers that can't be drawn until it has been.
pub type Bag {
  weights: Weights,
  sizes: List<F64>,
  length: Size,
  drawn: Size = 0,
  known_shape: ProofOnly<Shape>,
}

// True if a bag of these sizes is proved, since its weights are a flat tree.
pub spec fn is_small(sizes: [Int]) -> Bool { weights.are_few(sizes) }

pub fn Bag.new(sizes: [Int], first_weights: [Int], shape: ProofOnly<Shape>) -> Bag {
  claim result.shape() == shape
  claim if is_small(sizes)
      and draws.leaves(shape, [], sizes)
      and draws.are_weights(shape, sizes, first_weights) {
    result.is_start(sizes.sum())
  } by {
    sums_match(shape, sizes, first_weights)
    prove draws.full_room(shape) == sizes and room_after(shape, []) == sizes
  }

  Bag {
    known_shape: shape,
    weights: Weights(first_weights),
    sizes: sizes.map(size => F64(size)),
    length: sizes.sum(),
  }
}

// Finishes the draw of a number that had this weight, and has had 1 taken from it.
inline fn Bag.count_draw(edit self, number: Int, weight: F64, room: ProofOnly<Room>) {
  spec shape = old @known_shape
  claim @drawn == old @drawn + 1
    and @length == old @length
    and identical(@sizes, old @sizes)
    and @known_shape == shape
  claim if (old self).is_drawing(room.left, number, weight) {
    @holds(draws.drawn(room.left, number))
  }

  proof if @is_drawing(room.left, number, weight) { passes_on(self, room.left, number, weight) }
  passed_on = weight - @sizes[number]
  if passed_on > 0.0 { @weights.pass_on(number, passed_on) }
  @drawn += 1
}

// Positions are multiplied and never divided, so a guess has to stop before they overflow.
const max_doubt = 1e200

pub Bag is Chooser {
  spec fn shape(self) -> Shape { @known_shape }

  spec fn is_start(self, choices: Int) -> Bool {
    @drawn == 0 and choices == @length and @has_drawn([])
  }

  spec fn progress(self, list: [Int]) -> Progress? {
    claim if @is_start(@length) and list.size >= @length {
      result == Progress { left: @length, passed: 0, ways: @shape().count([]) }
    }

    if not (@drawn <= @length <= list.size and @has_drawn(list[..@drawn])) { return none }
    start = list[..@drawn]
    Progress {
      left: @length - @drawn,
      passed: @shape().index_of(start),
      ways: @shape().count(start),
    }
  }

  spec fn can_follow(self, arrangement: [Int]) -> Bool { @shape().has(arrangement) }

  inline fn choose(edit self, part: Int, edit arrangement: [Int]) -> Choice {
    claim @shape() == (old self).shape()
    claim if (old self).progress(old arrangement) is some(from) and 0 <= part < from.left {
      @progress(arrangement) is some(to) and result.leads(from, to) and result.keeps(part)
    }

    spec start = arrangement[..min(@drawn, arrangement.size)]
    spec room = room_after(@known_shape, start)
    spec is_known = @progress(arrangement) is some(from) and 0 <= part < from.left
    proof if is_known { sums_match(@known_shape, room, @weights.whole()) }
    draw = @weights.draw(F64(part), 1.0, 0.0) else panic("a part is outside the bag")
    arrangement[@drawn] = draw.kind
    @count_draw(draw.kind, draw.weight, proof_only(Room { left: room }))
    proof if is_known {
      prove arrangement[..@drawn] == start + [draw.kind]
      draw_leads(@known_shape, start, draw.kind, Choice { below: draw.below, weight: draw.weight })
    }

    Choice { below: draw.below, weight: draw.weight }
  }

  inline fn guess(edit self, position: F64, end: Size, edit arrangement: [Int], made: fn(Choice)) {
    var rest = position, width = 1.0, doubt = choices.roughness, left = F64(@length - @drawn)
    while @drawn < @length - end and doubt < max_doubt {
      doubt *= left
      draw = @weights.draw(rest * left, width, doubt) else break
      rest = draw.rest
      width *= draw.weight
      left -= 1.0
      arrangement[@drawn] = draw.kind
      @count_draw(draw.kind, draw.weight, proof_only(Room { left: [] }))
      made(Choice { below: draw.below, weight: draw.weight })
    }
  }

  inline fn follow(edit self, arrangement: [Int]) -> Choice {
    claim @shape() == (old self).shape()
    claim if (old self).progress(arrangement) is some(from)
        and from.left > 0
        and (old self).can_follow(arrangement) {
      @progress(arrangement) is some(to) and result.leads(from, to) and @can_follow(arrangement)
    }

    number = arrangement[@drawn]
    spec start = arrangement[..@drawn]
    spec room = room_after(@known_shape, start)
    spec is_known =
      @progress(arrangement) is some(from) and from.left > 0 and @can_follow(arrangement)
    proof if is_known {
      sums_match(@known_shape, room, @weights.whole())
      starts.arrangement_is_allowed(@known_shape, arrangement, @drawn)
      draws.next_draw(@known_shape, start, room, number)
    }

    weight = @weights.leaves[number]
    below = @weights.remove(number)
    @count_draw(number, weight, proof_only(Room { left: room }))
    proof if is_known {
      draw_leads(@known_shape, start, number, Choice { below, weight })
    }

    Choice { below, weight }
  }

  fn factorials(self) -> Factorials {
    var product = Factorials()
    for number, weight in @weights.leaves {
      size = @sizes[number]
      if weight <= size {
        product.include(to_int(weight))
      } else {
        // The numbers that this one stands for have to begin in order.
        product.include(to_int(size), to_int(weight / size))
        product.include(to_int(weight / size))
      }
    }

    product
  }
}
