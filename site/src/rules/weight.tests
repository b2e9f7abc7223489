test "the weight lands once, on the thump that it was released for" (
  before: Thump,
  thump: Thump,
  after: Thump,
) {
  var weight = Weight(before), landings = List<Thump>()
  for _ in 0..20 { expect weight.step(thump, Vector(-9.0, 4.0)) is none }

  weight.release(thump)
  for _ in 0..2 * falling_steps {
    landed = weight.step(after, Vector {}) else continue
    landings.push(landed)
    expect weight.height == 0.0 and weight.position.distance_to(thump.first().spot.center()) < 0.001
  }

  expect landings == [thump]
}
