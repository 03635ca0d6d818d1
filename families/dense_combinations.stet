// Makes a selection by taking or passing over each item in turn.
//
// With m items left, of which r are still to be taken, r/m of the selections take the next one, and
// those come first.
import ../counting/choices { Choice, Chooser }

// `item` is the next one to be taken or passed over. A choice's number is 1 if it takes the item.
pub type Selector { left: F64, wanted: F64, item: Int = 0, taken: Int = 0 }

pub fn Selector.new(size: Size, chosen: Size) -> Selector {
  Selector { left: F64(size), wanted: F64(chosen) }
}

// Choices can't be predicted, so they're worked out with this and not with a branch.
const passes = [1.0, 0.0]

inline fn Selector.choice(self, is_taken: Bool) -> Choice {
  number = Int(is_taken)
  weight = passes[number].mul_add(@left - @wanted - @wanted, @wanted)
  Choice { number, below: passes[number] * @wanted, weight }
}

inline fn Selector.move_on(edit self, choice: Choice) {
  @wanted = @wanted - 1.0 + passes[choice.number]
  @left -= 1.0
  @taken += choice.number
  @item += 1
}

pub Selector is Chooser {
  inline fn find(self, position: F64, unit: F64) -> Choice { @choice(position < @wanted * unit) }

  inline fn make(edit self, choice: Choice, edit selection: [Int]) {
    selection[@taken] = @item
    @move_on(choice)
  }

  inline fn follow(edit self, selection: [Int]) -> Choice {
    choice = @choice((selection.get(@taken) else -1) == @item)
    @move_on(choice)
    choice
  }
}
