// Where the total stays short, making a space and a round trip in it should take time in proportion
// to an arrangement's length, and not to its square.
import arrangements { Space }
import ./helpers/timing

const stretch = 16

// This is midway between `stretch` and its square, which leaves room for caches and a busy machine.
const max_slowdown = F64(4 * stretch)

fn round_trip(space: Space) {
  index = space.share(3_141, 10_007).start
  if space.rank(space.unrank(index)) != index { panic("an index didn't come back") }
}

fn try_shape(name: Str, length: Int, make: pure fn(Int) -> Space) {
  timing.expect_within(
    "{name}, at {stretch} times the length",
    max_slowdown,
    () => round_trip(make(stretch * length)),
    () => round_trip(make(length)),
  )
}

fn main() {
  try_shape("all but 100 chosen", 100_000, n => arrangements.selections(n, n - 100))
  try_shape("one rare kind", 100_000, n => arrangements.orderings_with_repeats([n, 100]))
  try_shape("two rare kinds", 100_000, n => arrangements.orderings_with_repeats([50, n, 50]))
  try_shape("a small group", 100_000, n => arrangements.groupings([100, n]))
  try_shape("groups of one", 100_000, n => arrangements.groupings(List.filled(n, 1) + [100]))
  try_shape("all in one group", 100_000, n => arrangements.partitions(n, 1, 1))
  try_shape("nearly all apart", 20_000, n => arrangements.partitions(n, n - 2, n - 2))
  try_shape("nearly all or all apart", 20_000, n => arrangements.partitions(n, n - 2, n))
}
