type Action = add(u8, u8) | draw(u16)

test "it agrees with a plain list of weights" (first: u8, more: List<u8>, changes: List<Action>) {
  var model = ([first] + more).map(weight => Int(weight % 4))
  var weights = Weights(model)
  for change in changes {
    match change {
      :add(pick, amount) => {
        kind = Int(pick) % model.size
        expect weights.add(kind, F64(amount)) == F64(model[..kind].sum())
        model[kind] += amount
      }
      :draw(pick) => if model.sum() > 0 {
        position = Int(pick) % model.sum()
        (kind, found_below) = weights.find(3.0 * F64(position) + 2.5, 3.0)
        below = model[..kind].sum()
        expect found_below == F64(below) and below <= position < below + model[kind]
        expect weights.add(kind, -1.0) == F64(below)
        model[kind] -= 1
      }
    }

    expect weights.leaves == model.map(weight => F64(weight))
  }
}

test "drawing all at once agrees with finding and taking each" (more: List<u8>, picks: List<u16>) {
  start = [picks.size] + more.map(weight => Int(weight % 4))
  var positions = List.filled_by(picks.size, at => F64(Int(picks[at]) % (start.sum() - at)))
  var weights = Weights(start), kinds = List.filled(picks.size, 0), expected = List<(Int, F64)>()
  for position in positions {
    (kind, _) = weights.find(position, 1.0)
    expected.push((kind, position - weights.add(kind, -1.0)))
  }

  Weights(start).draw_all(edit positions, edit kinds)
  expect List.filled_by(picks.size, at => (kinds[at], positions[at])) == expected
}
