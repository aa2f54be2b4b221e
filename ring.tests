test "a ring agrees with a list" (steps: List<(u8, u8)>) {
  var ring = Ring<Int>.new(), model = List<Int>(), next = 0
  for (pushes, pops) in steps {
    for _ in 0..pushes % 12 {
      ring.push(next)
      model.push(next)
      next += 1
    }

    for _ in 0..min(Int(pops) % 10, model.size) { expect ring.pop() == model.remove(0) }
    expect List.filled_by(ring.size, position => ring.at(position)) == model
  }
}
