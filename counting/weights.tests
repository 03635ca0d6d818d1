type Change = add(u8, u8) | draw(u16)

test "it agrees with a plain list of weights" (first: u8, more: List<u8>, changes: List<Change>) {
  var model = ([first] + more).map(weight => Int(weight % 4))
  var weights = Weights(model)
  for change in changes {
    match change {
      :add(pick, amount) => {
        kind = Int(pick) % model.size
        expect weights.add(kind, amount) == model[..kind].sum()
        model[kind] += amount
      }
      :draw(pick) => if model.sum() > 0 {
        position = Int(pick) % model.sum()
        (kind, below) = weights.draw(position)
        expect below == model[..kind].sum() and below <= position < below + model[kind]
        model[kind] -= 1
      }
    }

    expect List.filled_by(model.size, kind => weights.of(kind)) == model
  }
}
