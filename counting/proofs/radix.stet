// Lemmas about places and their batches.
part of radix

// Where this batch starts, or where the last one ends.
spec fn start_of(batches: [Batch], at: Int) -> Int {
  if 0 < at <= batches.size { batches[at - 1].end } else { 0 }
}

// True if the batches have each of the first `places` places once, in order.
spec fn cover(batches: [Batch], first: Int, fall: Int, places: Int) -> Bool {
  start_of(batches, batches.size) == places and every at, batch in batches {
    batch.start == start_of(batches, at)
      and batch.start < batch.end <= places
      and batch.whole == span(first, fall, batch.start, batch.end)
  }
}

proof fn spans_join(first: Int, fall: Int, start: Int, middle: Int, end: Int) {
  require start <= middle <= end
  claim span(first, fall, start, end)
    == span(first, fall, start, middle) * span(first, fall, middle, end)
  decreases end - middle

  if middle < end { spans_join(first, fall, start, middle, end - 1) }
}
