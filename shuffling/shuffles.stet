// Converts between a shuffle's positions and a space's indexes and arrangements.
import big { Nat }
import ../arrangements { IndexOutOfRange, NotAnArrangement, Space }
import ../counting/ranges { Range }
import ./grids { Grid }

// Each position below the space's total holds a different arrangement. Nothing changes a shuffle,
// so any number of threads can use one at once.
pub type Shuffle { pub readonly space: Space, pub readonly seed: u64, grid: Grid }

pub fn of(take space: Space, seed: u64) -> Shuffle {
  grid = Grid(seed, space.total)
  Shuffle { space, seed, grid }
}

// Returns the index, in dictionary order, of the arrangement at a position.
pub fn Shuffle.index_at(self, position: Nat) -> Nat fails IndexOutOfRange {
  if position.compare(@space.total) >= 0 { fail IndexOutOfRange {} }
  @grid.index_at(position)
}

// Returns the position that holds the arrangement with this index.
pub fn Shuffle.position_of_index(self, index: Nat) -> Nat fails IndexOutOfRange {
  if index.compare(@space.total) >= 0 { fail IndexOutOfRange {} }
  @grid.position_of(index)
}

// Returns the arrangement at a position.
pub fn Shuffle.arrangement_at(self, position: Nat) -> List<Int> fails IndexOutOfRange {
  @space.unrank(@index_at(position))
}

// Returns the position that holds an arrangement.
pub fn Shuffle.position_of(self, arrangement: [Int]) -> Nat fails NotAnArrangement {
  @grid.position_of(@space.rank(arrangement))
}

// Returns the first `size` positions, or all of them if there are fewer.
pub fn Shuffle.sample(self, size: Nat) -> Range {
  Range {
    start: Nat.zero(),
    end: if size.compare(@space.total) <= 0 { size } else { @space.total },
  }
}

// Goes through a range of positions in order. It owns all that it needs, so it can be given to
// another thread. Read its fields after `advance` has returned true.
pub type ShuffledWalk {
  shuffle: Shuffle,
  next: Nat,
  end: Nat,
  pub readonly current: List<Int> = [],
  pub readonly position: Nat = Nat.zero(),
  pub readonly index: Nat = Nat.zero(),
}

// Starts a walk through a range of positions. Each step costs an unrank.
//
//     var walk = shuffle.walk(range)
//     while walk.advance() { try_out(walk.current) }
pub fn Shuffle.walk(self, range: Range) -> ShuffledWalk fails IndexOutOfRange {
  if range.end.compare(@space.total) > 0 { fail IndexOutOfRange {} }
  ShuffledWalk { shuffle: self, next: range.start, end: range.end }
}

// Moves to the range's next position, which on the first call is its first. Returns false, and
// changes nothing, once the range is done.
pub fn ShuffledWalk.advance(edit self) -> Bool {
  if @next.compare(@end) == 0 { return false }
  @position = @next
  @index = @shuffle.grid.index_at(@position)
  @current = @shuffle.space.unrank(@index) catch _ { panic("an index is beyond the total") }
  @next = @position.add(Nat.from_u64(1))
  true
}

// Returns the positions that haven't been visited yet, which another walk could take over.
pub fn ShuffledWalk.rest(self) -> Range { Range { start: @next, end: @end } }
