// Converts between a shuffle's positions and a space's indexes and arrangements.
import big { Nat }
import ../arrangements { IndexOutOfRange, NotAnArrangement, Space }
import ../counting/ranges { Range }
import ../rules/listing
import ../rules/recipe
import ./fronts { Front }
import ./grids { Grid }

part proofs/shuffles

// Each position below the space's total holds a different arrangement. Nothing changes a shuffle,
// so any number of threads can use one at once.
pub type Shuffle {
  pub readonly space: read Space,
  pub readonly seed: u64,
  pub readonly listed: List<Nat>,  // The indexes that come first, each once.
  grid: Grid,
  front: Front,
}
  claim @grid.exact() == recipe.grid(@seed, @space.total.value())
  claim @front.exact() == @moved() and listing.are_positions(@moved(), @space.total.value())
  claim every index in @listed { index.value() < @space.total.value() }

// The positions that the listed indexes have in the seed's usual order.
pub spec fn Shuffle.moved(self) -> [Int] { usual_positions(@seed, @space.total.value(), @listed) }

pub spec fn usual_positions(seed: u64, total: Int, indexes: [Nat]) -> [Int] {
  indexes.map(index => recipe.position_of(seed, total, index.value()))
}

// The index that the list and README.md's recipe put at a position.
pub spec fn Shuffle.exact_index(self, position: Int) -> Int {
  recipe.index_at(@seed, @space.total.value(), listing.usual_at(@moved(), position))
}

// The position at which they put an index.
pub spec fn Shuffle.exact_position(self, index: Int) -> Int {
  listing.position_of(@moved(), recipe.position_of(@seed, @space.total.value(), index))
}

pub fn of(space: Space, seed: u64) -> Shuffle {
  claim identical(result.space, space) and result.seed == seed and result.listed.is_empty()

  grid = Grid(seed, space.total)
  Shuffle { space, seed, listed: [], grid, front: Front([]) }
}

pub fn starting_with(space: Space, seed: u64, indexes: [Nat]) -> Shuffle fails IndexOutOfRange {
  from space
  claim fails == any index in indexes { index.value() >= space.total.value() }
  claim if succeeds {
    identical(result.space, space)
      and result.seed == seed
      and result.listed == listing.without_repeats(indexes)
  }

  if indexes.any(index => index.compare(space.total) >= 0) { fail IndexOutOfRange {} }
  grid = Grid(seed, space.total)
  listed = without_repeats(indexes)
  proof listed_have_positions(seed, space.total.value(), listed)
  front = Front(listed.map(index => grid.position_of(index)))
  Shuffle { space, seed, listed, grid, front }
}

fn without_repeats(indexes: [Nat]) -> List<Nat> {
  claim result == listing.without_repeats(indexes)

  var seen = Set<Nat>(), listed = List<Nat>()
  for index in indexes {
    invariant every other: Nat { seen.has(other) == listed.has(other) }

    if seen.add(index) { listed.push(index) }
  }

  listed
}

// Returns the index, in dictionary order, of the arrangement at a position.
pub fn Shuffle.index_at(self, position: Nat) -> Nat fails IndexOutOfRange {
  claim fails == (position.value() >= @space.total.value())
  claim if succeeds { result.value() == @exact_index(position.value()) }
  claim if succeeds and @listed.is_empty() {
    result.value() == recipe.index_at(@seed, @space.total.value(), position.value())
  }

  claim never panics except ["deep recursion"]
  claim terminates

  if position.compare(@space.total) >= 0 { fail IndexOutOfRange {} }
  spec usual = listing.usual_at(@moved(), position.value())
  proof listing.is_one_to_one(@moved(), @space.total.value(), position.value())
  proof listing.nothing_moved(position.value())
  proof recipe.number_has_cell(@seed, @space.total.value(), usual)

  // Going through an empty front would only copy the number.
  if @listed.is_empty() { return @grid.index_at(position) }
  @grid.index_at(@front.usual_at(position))
}

// Returns the position that holds the arrangement with this index.
pub fn Shuffle.position_of_index(self, index: Nat) -> Nat fails IndexOutOfRange {
  claim fails == (index.value() >= @space.total.value())
  claim if succeeds { result.value() == @exact_position(index.value()) }
  claim if succeeds and @listed.is_empty() {
    result.value() == recipe.position_of(@seed, @space.total.value(), index.value())
  }

  claim never panics except ["deep recursion"]
  claim terminates

  if index.compare(@space.total) >= 0 { fail IndexOutOfRange {} }
  proof recipe.number_has_cell(@seed, @space.total.value(), index.value())
  usual = @grid.position_of(index)
  if @listed.is_empty() { usual } else { @front.position_of(usual) }
}

// Returns the arrangement at a position.
pub fn Shuffle.arrangement_at(self, position: Nat) -> List<Int> fails IndexOutOfRange {
  claim fails == (position.value() >= @space.total.value())
  claim if succeeds and @space.is_proved() {
    @space.shape.is_at(result, @exact_index(position.value()))
  }

  index = @index_at(position)
  proof @is_one_to_one(position.value())
  @space.unrank(index)
}

// Returns the position that holds an arrangement.
pub fn Shuffle.position_of(self, arrangement: [Int]) -> Nat fails NotAnArrangement {
  claim fails == not @space.shape.has(arrangement)
  claim if succeeds and @space.is_proved() {
    result.value() == @exact_position(@space.shape.index_of(arrangement))
  }

  index = @space.rank(arrangement)
  @position_of_index(index) catch _ { panic("a rank is beyond the total") }
}

// Returns the first `size` positions, or all of them if there are fewer.
pub fn Shuffle.sample(self, size: Nat) -> Range {
  claim result.start.value() == 0 and result.end.value() == min(size.value(), @space.total.value())

  Range {
    start: Nat.zero(),
    end: if size.compare(@space.total) <= 0 { size } else { @space.total },
  }
}

// Goes through a range of positions in order. It borrows its shuffle. Read its fields after
// `advance` has returned true.
pub type ShuffledWalk {
  pub readonly shuffle: read Shuffle,
  next: Nat,
  end: Nat,
  pub readonly current: List<Int> = [],
  pub readonly position: Nat = Nat.zero(),
  pub readonly index: Nat = Nat.zero(),
}
  claim @next.value() <= @end.value() <= @shuffle.space.total.value()

// The position that comes next.
pub spec fn ShuffledWalk.upcoming(self) -> Int { @next.value() }

// The position at which the range ends.
pub spec fn ShuffledWalk.end_position(self) -> Int { @end.value() }

// Starts a walk through a range of positions. Each step costs an unrank.
//
//     var walk = shuffle.walk(range)
//     while walk.advance() { try_out(walk.current) }
pub fn Shuffle.walk(self, range: Range) -> ShuffledWalk fails IndexOutOfRange {
  from self
  claim fails == (range.end.value() > @space.total.value())
  claim if succeeds {
    identical(result.shuffle, self)
      and result.upcoming() == range.start.value()
      and result.end_position() == range.end.value()
  }

  if range.end.compare(@space.total) > 0 { fail IndexOutOfRange {} }
  ShuffledWalk { shuffle: self, next: range.start, end: range.end }
}

// Moves to the range's next position, which on the first call is its first. Returns false, and
// changes nothing, once the range is done.
pub fn ShuffledWalk.advance(edit self) -> Bool {
  claim result == ((old self).upcoming() < @end_position())
  claim identical(@shuffle, old @shuffle) and @end_position() == (old self).end_position()
  claim if result {
    @position.value() == (old self).upcoming()
      and @upcoming() == @position.value() + 1
      and @index.value() == @shuffle.exact_index(@position.value())
  } else {
    identical(self, old self)
  }

  // In any space, the index alone reproduces the arrangement.
  claim if result { @current == @shuffle.space.unrank(@index) }
  claim if result and @shuffle.space.is_proved() {
    @shuffle.space.shape.is_at(@current, @index.value())
  }

  if @next.compare(@end) == 0 { return false }
  @position = @next
  @index = @shuffle.index_at(@position) catch _ { panic("a position is beyond the total") }
  @current = @shuffle.space.unrank(@index) catch _ { panic("an index is beyond the total") }
  @next = @position.add(Nat.from_u64(1))
  true
}

// Returns the positions that haven't been visited yet, which another walk could take over.
pub fn ShuffledWalk.rest(self) -> Range {
  claim result.start.value() == @upcoming() and result.end.value() == @end_position()

  Range { start: @next, end: @end }
}
