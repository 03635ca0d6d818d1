type Change = remove(u8) | pass_on(u8, u8) | draw(u16)

test "it agrees with a plain list of weights" (first: u8, more: List<u8>, changes: List<Change>) {
  var model = ([first] + more).map(weight => Int(weight % 4))
  var weights = Weights(model)
  for change in changes {
    match change {
      :remove(pick) => if model[Int(pick) % model.size] > 0 {
        kind = Int(pick) % model.size
        expect weights.remove(kind) == F64(model[..kind].sum())
        model[kind] -= 1
      }
      :pass_on(pick, most) => if model.size > 1 {
        kind = Int(pick) % (model.size - 1)
        amount = min(Int(most), model[kind])
        weights.pass_on(kind, F64(amount))
        model[kind] -= amount
        model[kind + 1] += amount
      }
      :draw(pick) => if model.sum() > 0 {
        position = Int(pick) % model.sum()
        expect weights.draw(F64(position), 1.0, 1e9) is none
        draw = try weights.draw(3.0 * F64(position) + 2.5, 3.0, 2.0)
        below = model[..draw.kind].sum()
        expect draw.below == F64(below) and below <= position < below + model[draw.kind]
        expect draw.weight == F64(model[draw.kind])
        expect draw.rest == 3.0 * F64(position - below) + 2.5
        model[draw.kind] -= 1
      }
    }

    expect weights.draw(F64(model.sum()), 1.0, 0.0) is none
    expect weights.leaves == model.map(weight => F64(weight))
  }
}

test "drawing all at once agrees with drawing each" (more: List<u8>, picks: List<u16>) {
  start = [picks.size] + more.map(weight => Int(weight % 4))
  var positions = List.filled_by(picks.size, at => F64(Int(picks[at]) % (start.sum() - at)))
  var weights = Weights(start), kinds = List.filled(picks.size, 0)
  draws = positions.filter_map(position => weights.draw(position, 1.0, 0.0))
  Weights(start).draw_all(edit positions, edit kinds)
  expect kinds == draws.map(draw => draw.kind) and positions == draws.map(draw => draw.rest)
}
