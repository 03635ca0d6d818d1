// Lemmas about places and their batches.
part of radix

// Where this batch starts, or where the last one ends.
spec fn start_of(batches: [PlaceBatch], at: Int) -> Int {
  if 0 < at <= batches.size { batches[at - 1].end } else { 0 }
}

// True if the batches have each of the first `places` places once, in order.
spec fn cover(batches: [PlaceBatch], first: Int, fall: Int, places: Int) -> Bool {
  start_of(batches, batches.size) == places and every at, batch in batches {
    batch.start == start_of(batches, at)
      and batch.start < batch.end <= places
      and batch.whole == span(first, fall, batch.start, batch.end)
  }
}

proof fn spans_join(first: Int, fall: Int, start: Int, middle: Int, end: Int) {
  require start <= middle <= end
  claim span(first, fall, start, end)
    == span(first, fall, start, middle) * span(first, fall, middle, end)
  decreases end - middle

  if middle < end { spans_join(first, fall, start, middle, end - 1) }
}

spec fn has_radixes(first: Int, fall: Int, places: Int) -> Bool {
  every place in 0..places { first - place * fall >= 1 }
}

proof fn spans_are_positive(first: Int, fall: Int, end: Int) {
  require has_radixes(first, fall, end)
  claim span(first, fall, 0, end) >= 1
  decreases max(end, 0)

  if end > 0 { spans_are_positive(first, fall, end - 1) }
}

proof fn small_factorial_is_short(size: Int, total: Nat) {
  require 1 <= size <= 64, total.value() == span(size, 1, 0, size)
  claim total.limbs.size <= short_limbs

  spans_are_small(size, size - 1)
  words.two_to_sum(6 * (size - 1), 383 - 6 * (size - 1))
  words.size_shows_value(total, short_limbs)
}

proof fn spans_are_small(size: Int, end: Int) {
  require 0 <= end <= size <= 64
  claim 0 <= span(size, 1, 0, end) <= words.two_to(6 * end)
  decreases end

  if end > 0 { spans_are_small(size, end - 1) }
}

// The number that has just the figures from `start` up to `end`.
spec fn value_between(first: Int, fall: Int, figures: [Int], start: Int, end: Int) -> Int {
  decreases max(end - start, 0)

  if end <= start { return 0 }
  value_between(first, fall, figures, start, end - 1) * (first - (end - 1) * fall)
    + (figures.get(end - 1) else 0)
}

proof fn value_from_start(first: Int, fall: Int, figures: [Int], end: Int) {
  require 0 <= end <= figures.size
  claim value_between(first, fall, figures, 0, end) == value_of(first, fall, figures[..end])
  decreases end

  if end > 0 { value_from_start(first, fall, figures, end - 1) }
}

proof fn figures_join(first: Int, fall: Int, figures: [Int], start: Int, middle: Int, end: Int) {
  require start <= middle <= end
  claim value_between(first, fall, figures, start, end)
    == value_between(first, fall, figures, start, middle) * span(first, fall, middle, end)
      + value_between(first, fall, figures, middle, end)
  decreases end - middle

  if middle < end { figures_join(first, fall, figures, start, middle, end - 1) }
}

proof fn same_figures(first: Int, fall: Int, a: [Int], b: [Int], start: Int, end: Int) {
  require every place in start..end { a.get(place) == b.get(place) }
  claim value_between(first, fall, a, start, end) == value_between(first, fall, b, start, end)
  decreases max(end - start, 0)

  if start < end { same_figures(first, fall, a, b, start, end - 1) }
}

// True if the number's figures from `start` on have been written, and the others make `rest`.
spec fn has_expanded(
  first: Int,
  fall: Int,
  number: Int,
  rest: Int,
  figures: [Int],
  start: Int,
) -> Bool {
  0 <= start <= figures.size
    and number
      == rest * span(first, fall, start, figures.size)
        + value_between(first, fall, figures, start, figures.size)
    and every place in start..figures.size { 0 <= figures[place] < first - place * fall }
}

proof fn expands_batch(
  first: Int,
  fall: Int,
  number: Int,
  rest: Int,
  next_rest: Int,
  before: [Int],
  after: [Int],
  start: Int,
  end: Int,
) {
  require 0 <= start <= end,
    has_expanded(first, fall, number, rest, before, end),
    before.size == after.size
  require every place in end..after.size { before[place] == after[place] }
  require every place in start..end { 0 <= after[place] < first - place * fall }
  require rest
    == next_rest * span(first, fall, start, end) + value_between(first, fall, after, start, end)
  claim has_expanded(first, fall, number, next_rest, after, start)

  same_figures(first, fall, before, after, end, after.size)
  figures_join(first, fall, after, start, end, after.size)
  spans_join(first, fall, start, end, after.size)
}

proof fn has_expanded_all(first: Int, fall: Int, number: Int, rest: Int, figures: [Int]) {
  require has_expanded(first, fall, number, rest, figures, 0),
    rest >= 0,
    number < span(first, fall, 0, figures.size)
  claim are_figures(first, fall, figures) and value_of(first, fall, figures) == number

  value_from_start(first, fall, figures, figures.size)
  prove every end in 0..=figures.size { value_between(first, fall, figures, 0, end) >= 0 }
  spans_are_positive(first, fall, figures.size)
}

// A batch's figures up to `place` and the fraction that follows them, in 2^-64ths of its last
// place.
spec fn with_fraction(
  first: Int,
  fall: Int,
  figures: [Int],
  start: Int,
  place: Int,
  end: Int,
  fraction: Int,
) -> Int {
  (value_between(first, fall, figures, start, place) * (1 << 64) + fraction)
    * span(first, fall, place, end)
}

proof fn carries_figure(
  first: Int,
  fall: Int,
  before: [Int],
  after: [Int],
  start: Int,
  place: Int,
  end: Int,
  fraction: Int,
  next: Int,
) {
  require 0 <= start <= place < end,
    place < before.size,
    before.size == after.size,
    after == before.with_item_at(place, after[place])
  require after[place] * (1 << 64) + next == fraction * (first - place * fall)
  claim with_fraction(first, fall, after, start, place + 1, end, next)
    == with_fraction(first, fall, before, start, place, end, fraction)

  same_figures(first, fall, before, after, start, place)
  spans_join(first, fall, place, place + 1, end)
  radix = first - place * fall
  prove span(first, fall, place, place + 1) == radix
}
