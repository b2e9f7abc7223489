test "a weight lands once, at its time and on the mark that it was released for" (
  side: Side,
  before: Thump,
  thump: Thump,
  after: Thump,
) {
  var weight = Weight(side, before), landings = List<Int>()
  for _ in 0..20 {
    weight.step(thump, Vector(-9.0, 4.0))
    expect weight.height > 0.0
  }

  weight.release(thump)
  for step in 1..=3 * falling_steps {
    weight.step(after, Vector {})
    if weight.height > 0.0 { continue }
    landings.push(step)
    expect weight.height == 0.0
      and weight.position.distance_to(thump.blow(side).spot.center()) < 0.001
  }

  delay = max(if side == :left { thump.gap() } else { -thump.gap() }, 0)
  expect landings == [falling_steps + delay]
}
