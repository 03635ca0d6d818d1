// A burst is a run of steps that's known in advance, so that none of them has to search for what to
// change. Those searches end unpredictably, which costs far more than the changes do.

pub const tail_size = 5

// A script for selections covers those whose tail is among this many of the highest items.
const window = 16

type Symbol = u8 where it < window
type Line = [Symbol; tail_size]

// Returns a number that's the same for all rising tails that repeat in the same places.
inline fn shape_of<T: Equal>(rising: [T]) -> Int {
  var shape = 0
  for at in 1..tail_size { shape |= Int(rising[at - 1] != rising[at]) << (at - 1) }
  shape
}

const shapes = 1 << (tail_size - 1)

fn to_line(symbols: [Int]) -> Line {
  var line: Line = [0; tail_size]
  for at, symbol in symbols { line[at] = u8(symbol) }
  line
}

// Returns the lines in which each symbol is from `lowest(symbols before it)` up to `end`, in order.
fn lines_below(end: Int, lowest: fn([Int]) -> Int) -> List<Line> {
  var grown: List<List<Int>> = [[]]
  for _ in 0..tail_size {
    grown = grown.flat_map(start => {
      List.filled_by(end - lowest(start), extra => start + [lowest(start) + extra])
    })
  }

  grown.map(line => to_line(line))
}

// Each script lists tails in dictionary order. There's one for the orderings of each shape, and
// then one for selections.
fn all_scripts() -> List<List<Line>> {
  var orderings = List<List<Line>>.filled(shapes, [])
  for line in lines_below(tail_size, _ => 0) {
    if line.all(symbol => symbol == 0 or line.has(symbol - 1)) {
      orderings[shape_of(line.sorted())].push(line)
    }
  }

  orderings + [lines_below(window, start => (start.last() else -1) + 1)]
}

const scripts = all_scripts()
const lines = scripts.flatten()
const starts = List.filled_by(shapes + 1, shape => scripts[..shape].sum(script => script.size))

type Move = count_up | follow_script | slide

// `at` is the script's current line, or the place of the number that slides by `direction`. A
// script's symbols stand for `values`.
pub type Burst { move: Move = :count_up, at: Int = 0, direction: Int = 0, values: [Int; window] }

pub fn Burst.new() -> Burst { Burst { values: [0; window] } }

// Takes one of the steps that were planned.
pub inline fn Burst.step(edit self, edit arrangement: [Int]) {
  match @move {
    :follow_script => {
      @at += 1
      line = lines[@at][..]
      edit tail = arrangement[arrangement.size - tail_size..]
      for place in 0..tail_size { tail[place] = @values[line[place]] }
    }
    :count_up => arrangement[arrangement.size - 1] += 1
    :slide => {
      arrangement.swap(@at, @at + @direction)
      @at += @direction
    }
  }
}

// Each plan is for the steps that follow an arrangement, and returns how many it covers.
pub inline fn Burst.plan_count(edit self, arrangement: [Int], highest: Int) -> Int {
  @move = :count_up
  highest - arrangement[arrangement.size - 1]
}

pub inline fn Burst.plan_selections(edit self, size: Size, selection: [Int]) -> Int {
  if selection.size < tail_size { return @plan_count(selection, size - 1) }
  first = selection[selection.size - tail_size]
  room = size - first
  if room > window or selection[selection.size - 1] != first + tail_size - 1 {
    return @plan_count(selection, size - 1)
  }

  // The tails among the last `room` items are the script's last C(room, 5) lines.
  tails = room * (room - 1) * (room - 2) * (room - 3) * (room - 4) / 120
  for symbol in 0..window { @values[symbol] = size - window + symbol }
  @move = :follow_script
  @at = lines.size - tails
  tails - 1
}

// Covers all the other orderings of the tail, if it's in rising order.
pub inline fn Burst.plan_tail_orderings(edit self, ordering: [Int]) -> Int {
  if ordering.size < tail_size { return 0 }
  tail = ordering[ordering.size - tail_size..]
  var symbol = 0
  @values[0] = tail[0]
  for at in 1..tail_size {
    if tail[at - 1] > tail[at] { return 0 }
    symbol += Int(tail[at - 1] != tail[at])
    @values[symbol] = tail[at]
  }

  shape = shape_of(tail)
  @move = :follow_script
  @at = starts[shape]
  starts[shape + 1] - @at - 1
}

// An ordering ends with a run of one kind, and the number before that run moves through its kind by
// one place at each step. It goes toward the end if it's lower, and away if it's higher.
pub fn Burst.plan_slide(edit self, ordering: [Int]) -> Int {
  kind = ordering[ordering.size - 1]
  @move = :slide
  @at = run_start(ordering, kind) - 1
  if @at < 0 { return 0 }
  @direction = (kind - ordering[@at]).sign()
  if @direction > 0 { ordering.size - 1 - @at } else { @at - run_start(ordering[..@at], kind) }
}

// Returns where the copies of `kind` at the end of the list begin.
inline fn run_start(ordering: [Int], kind: Int) -> Int {
  (ordering.find_last_where(other => other != kind) else -1) + 1
}
