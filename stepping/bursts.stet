// A burst is a run of steps that's known in advance, so that none of them has to search for what to
// change. Those searches end unpredictably, which costs far more than the changes do.
import ../rules/binomials
import ../rules/reordering
import ../rules/shapes { Shape }
import ../rules/starts as allowed

part proofs/scripts, proofs/bursts

pub const tail_size = 5

// A script for selections covers those whose tail is among this many of the highest items.
const window = 16

type Symbol = u8 where it < window
type Line = [Symbol; tail_size]

// Returns a number that's the same for all rising tails that repeat in the same places.
inline fn pattern_of<T: Equal>(rising: [T]) -> Int {
  claim if rising.size >= tail_size {
    result
      == Int(rising[0] != rising[1])
        + 2 * Int(rising[1] != rising[2])
        + 4 * Int(rising[2] != rising[3])
        + 8 * Int(rising[3] != rising[4])
  }

  var pattern = 0
  for at in 1..tail_size { pattern |= Int(rising[at - 1] != rising[at]) << (at - 1) }
  pattern
}

const patterns = 1 << (tail_size - 1)

fn to_line(symbols: [Int]) -> Line {
  var line: Line = [0; tail_size]
  for at, symbol in symbols { line[at] = u8(symbol) }
  line
}

// Returns the lines in which each symbol is from `lowest(symbols before it)` up to `end`, in order.
fn lines_below(end: Int, lowest: fn([Int]) -> Int) -> List<Line> {
  var grown: List<List<Int>> = [[]]
  for _ in 0..tail_size {
    grown = grown.flat_map(start => {
      List.filled_by(end - lowest(start), extra => start + [lowest(start) + extra])
    })
  }

  grown.map(line => to_line(line))
}

// Each script lists tails in dictionary order. There's one for the orderings of each pattern, and
// then one for selections.
fn all_scripts() -> List<List<Line>> {
  var orderings = List<List<Line>>.filled(patterns, [])
  for line in lines_below(tail_size, _ => 0) {
    if line.all(symbol => symbol == 0 or line.has(symbol - 1)) {
      orderings[pattern_of(line.sorted())].push(line)
    }
  }

  orderings + [lines_below(window, start => (start.last() else -1) + 1)]
}

// The scripts' lines end to end, and where each script starts. The build checks every line.
type Scripts { lines: List<Line>, starts: List<Int> } where are_right(lines, starts)

fn Scripts.new(all: [List<Line>]) -> Scripts {
  starts = List.filled_by(all.size, end => all[..end].sum(script => script.size))
  Scripts { lines: all.flatten(), starts }
}

const scripts = Scripts(all_scripts())

type Move = count_up | follow_script | slide

// `at` is the script's current line, or the place of the number that slides by `direction`. A
// script's symbols stand for `values`.
pub type Burst { move: Move = :count_up, at: Int = 0, direction: Int = 0, values: [Int; window] }

pub fn Burst.new() -> Burst { Burst { values: [0; window] } }

// True if this many steps from the arrangement are known to be right.
pub spec fn Burst.covers(self, shape: Shape, arrangement: [Int], steps: Int) -> Bool {
  steps == 0
    or steps > 0 and match @move {
      :count_up => can_count(shape, arrangement, steps)
      :follow_script =>
        can_reorder(self, shape, arrangement, steps) or can_select(self, shape, arrangement, steps)
      :slide => can_slide(self, shape, arrangement, steps)
    }
}

// True if no group in the tail has to wait for a twin that begins there.
pub spec fn is_tail_free(shape: Shape, list: [Int]) -> Bool {
  list.size >= tail_size and every at in list.size - tail_size..list.size {
    reordering.is_free(shape, list[..list.size - tail_size], list[at])
  }
}

// A burst doesn't update a Stepper, so it may only make the changes that one needn't know about.
pub spec fn is_minor_change(shape: Shape, before: [Int], after: [Int]) -> Bool {
  before.size == after.size and match shape {
    :orderings(_) | :selections(_, _) => true
    :groupings(_) => is_tail_free(shape, before)
      and before[..before.size - tail_size] == after[..after.size - tail_size]
    :partitions(_, _, _) =>
      before.size >= 1 and before[..before.size - 1] == after[..after.size - 1]
  }
}

// Takes one of the steps that were planned.
pub inline fn Burst.step(
  edit self,
  edit arrangement: [Int],
  shape: ProofOnly<Shape>,
  steps: ProofOnly<Int>,
) {
  proved require steps > 0, shape.has(arrangement), @covers(shape, arrangement, steps)
  claim shape.is_next(old arrangement, arrangement) and @covers(shape, arrangement, steps - 1)
  claim is_minor_change(shape, old arrangement, arrangement)

  match @move {
    :follow_script => {
      @at += 1
      @write_line(edit arrangement)
      proof if shape is :selections(_, _) {
        selects_next(old self, self, shape, old arrangement, arrangement, steps)
      } else {
        reorders_next(old self, self, shape, old arrangement, arrangement, steps)
      }
    }
    :count_up => { arrangement[arrangement.size - 1] += 1 }
    :slide => {
      arrangement.swap(@at, @at + @direction)
      @at += @direction
      proof slides_next(old self, self, shape, old arrangement, arrangement, steps)
    }
  }
}

inline fn Burst.write_line(self, edit arrangement: [Int]) {
  claim @shows(arrangement)
  claim arrangement[..arrangement.size - tail_size]
    == (old arrangement)[..arrangement.size - tail_size]

  line = scripts.lines[@at][..]
  edit tail = arrangement[arrangement.size - tail_size..]
  for place in 0..tail_size { tail[place] = @values[line[place]] }
}

// Each plan is for the steps that follow an arrangement, and returns how many it covers.
pub inline fn Burst.plan_count(edit self, arrangement: [Int], highest: Int) -> Int {
  @move = :count_up
  highest - arrangement[arrangement.size - 1]
}

pub inline fn Burst.plan_selections(edit self, size: Size, selection: [Int]) -> Int {
  spec shape = Shape.selections(size, selection.size)
  proved require shape.has(selection)
  claim @covers(shape, selection, result)

  if selection.size < tail_size { return @plan_count(selection, size - 1) }
  first = selection[selection.size - tail_size]
  room = size - first
  if room > window or selection[selection.size - 1] != first + tail_size - 1 {
    return @plan_count(selection, size - 1)
  }

  // The tails among the last `room` items are the script's last C(room, 5) lines.
  tails = room * (room - 1) * (room - 2) * (room - 3) * (room - 4) / 120
  for symbol in 0..window { @values[symbol] = size - window + symbol }
  @move = :follow_script
  @at = scripts.lines.size - tails
  proof selections_start(self, size, selection, room)
  tails - 1
}

// Covers all the other orderings of the tail, if it's in rising order.
pub inline fn Burst.plan_tail_orderings(
  edit self,
  ordering: [Int],
  shape: ProofOnly<Shape>,
) -> Int {
  proved require reordering.is_bag(shape),
    ordering.size < tail_size or is_tail_free(shape, ordering)
  claim @covers(shape, ordering, result)

  if ordering.size < tail_size { return 0 }
  tail = ordering[ordering.size - tail_size..]
  var symbol = 0
  @values[0] = tail[0]
  for at in 1..tail_size {
    invariant symbol == changes_in(tail, at - 1) and 0 <= symbol < at

    if tail[at - 1] > tail[at] { return 0 }
    symbol += Int(tail[at - 1] != tail[at])
    @values[symbol] = tail[at]
  }

  script = pattern_of(tail)
  @move = :follow_script
  @at = scripts.starts[script]
  proof orderings_start(self, shape, ordering, script)
  scripts.starts[script + 1] - @at - 1
}

// An ordering ends with a run of one kind, and the number before that run moves through its kind by
// one place at each step. It goes toward the end if it's lower, and away if it's higher.
pub fn Burst.plan_slide(edit self, ordering: [Int], shape: ProofOnly<Shape>) -> Int {
  proved require shape is :orderings(_)
  claim @covers(shape, ordering, result)

  kind = ordering[ordering.size - 1]
  @move = :slide
  @at = run_start(ordering, kind) - 1
  if @at < 0 { return 0 }
  @direction = (kind - ordering[@at]).sign()
  if @direction > 0 { ordering.size - 1 - @at } else { @at - run_start(ordering[..@at], kind) }
}

// Returns where the copies of `kind` at the end of the list begin.
inline fn run_start(ordering: [Int], kind: Int) -> Int {
  (ordering.find_last_where(other => other != kind) else -1) + 1
}
