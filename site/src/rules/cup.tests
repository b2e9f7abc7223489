const start = Vector(20.0, 20.0)
const rightward = Vector(1.0, 0.0)

fn after_jolt(take cup: Cup, strength: F64) -> Cup {
  cup.feel(Jolt { strength, lean: rightward })
  landed(cup)
}

fn landed(take cup: Cup) -> Cup {
  while cup.is_airborne() and not cup.is_touching_down() { cup.fly() }
  cup.land()
  cup
}

test "each kind of cup stays put just under its lift, and hops at it" {
  (kind, lift) = each((Kind.china, 12.0), (Kind.teacup, 18.0), (Kind.mug, 32.0))
  expect after_jolt(Cup(kind, start), lift - 0.01) == Cup(kind, start)
  expect after_jolt(Cup(kind, start), lift).position.distance_to(Vector(25.0, 20.0)) < 0.001
}

test "a saucer doubles the jolt that a cup needs" {
  var cup = Cup(:teacup, start)
  cup.settle_on(0, start)
  expect after_jolt(cup, 35.9).is_served()
  expect not after_jolt(cup, 36.0).is_served()
}

test "a harder jolt throws further" {
  expect after_jolt(Cup(:teacup, start), 36.0).position.x.is_near(43.0, 0.001)
}

test "a harder jolt spills more whole sips" {
  (strength, left) = each((39.0, 5), (40.0, 4), (50.0, 4), (51.0, 3), (1000.0, 0))
  expect after_jolt(Cup(:teacup, start), strength).sips == left
}

test "a cup can't spill more than it has left" {
  cup = after_jolt(after_jolt(Cup(:teacup, start), 65.0), 65.0)
  expect cup.sips == 0 and cup.spilled() == 5
}

test "a cup bounces back from what it hits, at half the speed" {
  var cup = Cup(:teacup, start)
  cup.feel(Jolt { strength: 18.0, lean: rightward })
  cup.bounce(Clearance { distance: radius - 1.0, away: -rightward })
  expect landed(cup).position.x.is_near(20.0 - 1.0 - 2.5, 0.001)
}
