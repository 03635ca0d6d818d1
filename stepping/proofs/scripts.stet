// The build checks every line of the scripts, and the proofs rely on what it finds.
part of bursts

fn are_right(lines: [Line], starts: [Int]) -> Bool {
  starts.size == patterns + 1
    and (every script in 0..patterns {
      is_ordering_script(lines, starts[script], starts[script + 1], script)
    })
    and (every room in tail_size..=window { starts_selections(lines, starts[patterns], room) })
    and every at in starts[patterns]..lines.size - 1 { is_next_selection(lines, at) }
}

fn is_ordering_script(lines: [Line], start: Int, end: Int, script: Int) -> Bool {
  0 <= start < end <= lines.size
    and lines[start][0] == 0
    and (every place in 1..tail_size {
      lines[start][place] - Int(lines[start][place - 1]) == (script >> (place - 1)) % 2
    })
    and every at in start..end - 1 { is_next_ordering(lines, at) }
}

fn starts_selections(lines: [Line], start: Int, room: Int) -> Bool {
  at = lines.size - room * (room - 1) * (room - 2) * (room - 3) * (room - 4) / 120
  0 <= start <= at < lines.size
    and every place in 0..tail_size { lines[at][place] == window - room + place }
}

// Returns the first place at which two lines differ, or else the last.
fn pivot_of(a: Line, b: Line) -> Int {
  if a[0] != b[0] {
    0
  } else if a[1] != b[1] {
    1
  } else if a[2] != b[2] {
    2
  } else if a[3] != b[3] {
    3
  } else {
    4
  }
}

fn copies(line: Line, symbol: Int) -> Int {
  Int(line[0] == symbol)
    + Int(line[1] == symbol)
    + Int(line[2] == symbol)
    + Int(line[3] == symbol)
    + Int(line[4] == symbol)
}

fn is_next_ordering(lines: [Line], at: Int) -> Bool {
  0 <= at < lines.size - 1 and is_reordered(lines[at], lines[at + 1])
}

fn is_next_selection(lines: [Line], at: Int) -> Bool {
  0 <= at < lines.size - 1 and is_raised(lines[at], lines[at + 1])
}

fn is_reordered(a: Line, b: Line) -> Bool {
  pivot = pivot_of(a, b)
  a[pivot] < b[pivot]
    and a.all(symbol => copies(a, symbol) == copies(b, symbol))
    and b.all(symbol => copies(a, symbol) == copies(b, symbol))
    and (every high in 0..tail_size {
      every low in pivot + 1..high { a[low] >= a[high] and b[low] <= b[high] }
    })
    and every place in pivot + 1..tail_size { not (a[pivot] < a[place] < b[pivot]) }
}

fn is_raised(a: Line, b: Line) -> Bool {
  pivot = pivot_of(a, b)
  a[pivot] < window - tail_size + pivot
    and (every place in pivot + 1..tail_size { a[place] == window - tail_size + place })
    and every place in pivot..tail_size { b[place] == Int(a[pivot]) + 1 + place - pivot }
}

proof fn ordering_script_is_right(all: Scripts, script: Int) {
  require 0 <= script < patterns
  claim all.starts.size == patterns + 1
  claim is_ordering_script(all.lines, all.starts[script], all.starts[script + 1], script)
}

proof fn selection_script_is_right(all: Scripts, room: Int) {
  require tail_size <= room <= window
  claim all.starts.size == patterns + 1 and starts_selections(all.lines, all.starts[patterns], room)
  claim every at in all.starts[patterns]..all.lines.size - 1 { is_next_selection(all.lines, at) }
}
