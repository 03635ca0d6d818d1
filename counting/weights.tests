type Action = add(u8, u8) | draw(u16)

test "it agrees with a plain list of weights" (first: u8, more: List<u8>, changes: List<Action>) {
  var model = ([first] + more).map(weight => Int(weight % 4))
  var weights = Weights(model)
  for change in changes {
    match change {
      :add(pick, amount) => {
        kind = Int(pick) % model.size
        expect weights.add(kind, F64(amount)) == F64(model[..kind].sum())
        model[kind] += amount
      }
      :draw(pick) => if model.sum() > 0 {
        position = Int(pick) % model.sum()
        (kind, found_below) = weights.find(3.0 * F64(position) + 2.5, 3.0)
        below = model[..kind].sum()
        expect found_below == F64(below) and below <= position < below + model[kind]
        expect weights.draw(F64(position)) == (kind, F64(position - below))
        model[kind] -= 1
      }
    }

    expect weights.leaves == model.map(weight => F64(weight))
  }
}
