// Why each kind of burst takes the same steps as a Stepper would.
part of bursts

spec fn can_count(shape: Shape, list: [Int], steps: Int) -> Bool {
  list.size >= 1
    and not reordering.is_bag(shape)
    and allowed.allows(shape, list[..list.size - 1], list[list.size - 1] + steps)
}

spec fn can_slide(burst: Burst, shape: Shape, list: [Int], steps: Int) -> Bool {
  (at, kind) = (burst.at, list.last() else 0)
  start = if burst.direction == 1 { at } else { at - steps }
  shape is :orderings(_)
    and 0 <= start <= at < list.size - 1
    and (every other in start..list.size { other == at or list[other] == kind })
    and if burst.direction == 1 {
      list[at] < kind and at + steps < list.size
    } else {
      burst.direction == -1 and list[at] > kind
    }
}

proof fn slides_next(before: Burst, after: Burst, shape: Shape, a: [Int], b: [Int], steps: Int) {
  require steps > 0, shape.has(a), can_slide(before, shape, a, steps)
  require after.direction == before.direction, after.at == before.at + before.direction
  require b == a.swapped(before.at, after.at)
  claim shape.is_next(a, b) and (steps == 1 or can_slide(after, shape, b, steps - 1))

  reordering.reordered_is_next(shape, a, b, min(before.at, after.at))
}

// True if the list ends with what the current line stands for.
spec fn Burst.shows(self, list: [Int]) -> Bool {
  0 <= @at < scripts.lines.size and ends_with_line(list, scripts.lines[@at], @values)
}

spec fn ends_with_line(list: [Int], line: Line, values: [Int; window]) -> Bool {
  list.size >= tail_size
    and every place in 0..tail_size { list[list.size - tail_size + place] == values[line[place]] }
}

spec fn can_select(burst: Burst, shape: Shape, list: [Int], steps: Int) -> Bool {
  shape is :selections(size, _)
    and burst.shows(list)
    and burst.at + steps < scripts.lines.size
    and (every symbol in 0..window { burst.values[symbol] == size - window + symbol })
    and every at in burst.at..burst.at + steps { is_next_selection(scripts.lines, at) }
}

proof fn selections_start(burst: Burst, size: Int, list: [Int], room: Int) {
  spec shape = Shape.selections(size, list.size)
  spec tails = room * (room - 1) * (room - 2) * (room - 3) * (room - 4) / 120

  require shape.has(list),
    list.size >= tail_size,
    room <= window,
    burst.at == scripts.lines.size - tails
  require list[list.size - tail_size] == size - room,
    list[list.size - 1] == size - room + tail_size - 1
  require every symbol in 0..window { burst.values[symbol] == size - window + symbol }

  claim tails >= 1 and can_select(burst, shape, list, tails - 1)

  selection_script_is_right(scripts, room)
}

proof fn selects_next(before: Burst, after: Burst, shape: Shape, a: [Int], b: [Int], steps: Int) {
  require steps > 0, shape.has(a), can_select(before, shape, a, steps)
  require after.values == before.values, after.at == before.at + 1, after.shows(b)
  require a.size == b.size, a[..a.size - tail_size] == b[..a.size - tail_size]
  claim shape.is_next(a, b) and can_select(after, shape, b, steps - 1)

  binomials.raised_is_next(
    shape.base(),
    a,
    b,
    a.size - tail_size + pivot_of(scripts.lines[before.at], scripts.lines[after.at]),
  )
}

spec fn follow_lines(a: [Int], b: [Int], from: Line, to: Line, values: [Int; window]) -> Bool {
  a.size == b.size
    and ends_with_line(a, from, values)
    and ends_with_line(b, to, values)
    and a[..a.size - tail_size] == b[..a.size - tail_size]
}

// True if the line's symbols are in the same order as what they stand for.
spec fn keeps_order(line: Line, values: [Int; window]) -> Bool {
  every a in 0..tail_size {
    every b in 0..tail_size { (line[a] < line[b]) == (values[line[a]] < values[line[b]]) }
  }
}

spec fn can_reorder(burst: Burst, shape: Shape, list: [Int], steps: Int) -> Bool {
  reordering.is_bag(shape)
    and is_tail_free(shape, list)
    and burst.shows(list)
    and keeps_order(scripts.lines[burst.at], burst.values)
    and burst.at + steps < scripts.lines.size
    and every at in burst.at..burst.at + steps { is_next_ordering(scripts.lines, at) }
}

// Counts the times that the tail's number changes, up to this place.
spec fn changes_in(tail: [Int], place: Int) -> Int {
  if 0 < place < tail.size {
    changes_in(tail, place - 1) + Int(tail[place - 1] != tail[place])
  } else {
    0
  }
}

proof fn orderings_start(burst: Burst, shape: Shape, list: [Int], script: Int) {
  require reordering.is_bag(shape), is_tail_free(shape, list)

  spec tail = list[list.size - tail_size..]

  require every place in 1..tail_size { tail[place - 1] <= tail[place] }
  require script
    == Int(tail[0] != tail[1])
      + 2 * Int(tail[1] != tail[2])
      + 4 * Int(tail[2] != tail[3])
      + 8 * Int(tail[3] != tail[4])
  require every place in 0..tail_size {
    0 <= changes_in(tail, place) < window and burst.values[changes_in(tail, place)] == tail[place]
  }

  require burst.at == scripts.starts[script]

  claim scripts.starts[script + 1] > burst.at
    and can_reorder(burst, shape, list, scripts.starts[script + 1] - burst.at - 1)

  ordering_script_is_right(scripts, script)
}

spec fn symbols_of(line: Line) -> [Int] {
  claim result.size == tail_size and every place in 0..tail_size { result[place] == line[place] }

  [Int(line[0]), Int(line[1]), Int(line[2]), Int(line[3]), Int(line[4])]
}

proof fn copies_are_counted(line: Line, symbol: Int) {
  claim symbols_of(line).count_of(symbol) == copies(line, symbol)
}

proof fn same_symbols(from: Line, to: Line) {
  require is_reordered(from, to)

  spec a = symbols_of(from)
  spec b = symbols_of(to)
  claim is_permutation(a, b)

  prove every symbol in a + b { a.count_of(symbol) == b.count_of(symbol) } by {
    copies_are_counted(from, symbol)
    copies_are_counted(to, symbol)
  }
}

proof fn symbols_are_reordered(from: Line, to: Line) {
  require is_reordered(from, to)
  claim reordering.is_reordered(symbols_of(from), symbols_of(to), pivot_of(from, to))

  same_symbols(from, to)
}

spec fn values_of(symbols: [Int], values: [Int]) -> [Int] {
  symbols.map(symbol => values.get(symbol) else 0)
}

// Only the order of the numbers matters to which ordering comes next.
proof fn values_are_reordered(from: [Int], to: [Int], pivot: Int, values: [Int]) {
  spec a = values_of(from, values)
  spec b = values_of(to, values)

  require reordering.is_reordered(from, to, pivot)
  require every x in 0..from.size {
    every y in 0..from.size { (from[x] < from[y]) == (a[x] < a[y]) }
  }

  claim reordering.is_reordered(a, b, pivot)
  claim every x in 0..to.size {
    every y in 0..to.size { (to[x] < to[y]) == (b[x] < b[y]) }
  }
}

proof fn end_is_reordered(a: [Int], b: [Int], start: Int, pivot: Int) {
  require 0 <= start <= a.size, a.size == b.size, a[..start] == b[..start]
  require reordering.is_reordered(a[start..], b[start..], pivot)
  claim reordering.is_reordered(a, b, start + pivot)
  claim every at in start..b.size { a[start..].has(b[at]) }
}

proof fn tail_is_line(list: [Int], line: Line, values: [Int; window]) {
  require ends_with_line(list, line, values)
  claim list[list.size - tail_size..] == values_of(symbols_of(line), values)
  claim every place in 0..tail_size {
    values_of(symbols_of(line), values)[place] == values[line[place]]
  }
}

proof fn reordered_line(a: [Int], b: [Int], from: Line, to: Line, values: [Int; window]) {
  require follow_lines(a, b, from, to, values), is_reordered(from, to), keeps_order(from, values)

  spec start = a.size - tail_size
  claim reordering.is_reordered(a, b, start + pivot_of(from, to)) and keeps_order(to, values)
  claim every at in start..b.size { a[start..].has(b[at]) }

  tail_is_line(a, from, values)
  tail_is_line(b, to, values)
  symbols_are_reordered(from, to)
  values_are_reordered(symbols_of(from), symbols_of(to), pivot_of(from, to), values)
  end_is_reordered(a, b, start, pivot_of(from, to))
}

proof fn reorders_next(before: Burst, after: Burst, shape: Shape, a: [Int], b: [Int], steps: Int) {
  require steps > 0, shape.has(a), can_reorder(before, shape, a, steps)
  require after.values == before.values, after.at == before.at + 1, after.shows(b)
  require a.size == b.size, a[..a.size - tail_size] == b[..a.size - tail_size]
  claim shape.is_next(a, b) and can_reorder(after, shape, b, steps - 1)

  reordered_line(a, b, scripts.lines[before.at], scripts.lines[after.at], before.values)
  stays_free(shape, a, b)
  reordering.reordered_is_next(
    shape,
    a,
    b,
    a.size - tail_size + pivot_of(scripts.lines[before.at], scripts.lines[after.at]),
  )
}

proof fn stays_free(shape: Shape, a: [Int], b: [Int]) {
  spec start = a.size - tail_size

  require reordering.is_bag(shape),
    shape.has(a),
    is_tail_free(shape, a),
    a.size == b.size,
    is_permutation(a, b)
  require a[..start] == b[..start], every at in start..b.size { a[start..].has(b[at]) }

  claim shape.has(b) and is_tail_free(shape, b)
}
