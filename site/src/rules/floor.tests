import ./room { Pillar, oval, rectangle }

const hall = Room { outline: rectangle(2.5, 2.5, 125.5, 77.5) }

fn thumped(plan: Room, center: Vector) -> Floor {
  var floor = Floor(plan)
  floor.dent(center, 50.0)
  floor
}

// The strongest jolt at a point during some steps, and the step that it came on.
fn strongest(take floor: Floor, point: Vector, from: Int = 0, to: Int = 200) -> (Jolt, Int) {
  var best = (Jolt { strength: 0.0 }, 0)
  for step in 0..to {
    floor.step()
    jolt = floor.jolt_at(point)
    if step >= from and jolt.strength > best.0.strength { best = (jolt, step) }
  }

  best
}

test "a floor that isn't thumped stays still" {
  expect strongest(Floor(hall), Vector(60.0, 40.0), to: 10).0.strength == 0.0
}

test "a ripple is round, travels at the wave's speed and throws things outward" {
  center = Vector(64.0, 40.0)
  heading = Vector.at_angle(each(0.0, 0.8, 2.0, 4.7))
  (jolt, step) = strongest(thumped(hall, center), center + heading * 20.0, to: 50)
  expect jolt.strength.is_near(50.0, 3.0)
  expect F64(step).is_near(20.0 / wave_speed, 2.0)
  expect jolt.lean.distance_to(heading) < 0.05
}

test "a wall sends a weaker ripple back" {
  floor = thumped(hall, Vector(32.0, 40.0))
  (direct, _) = strongest(floor, Vector(14.0, 40.0), to: 45)
  (echo, _) = strongest(floor, Vector(14.0, 40.0), from: 45, to: 90)
  expect direct.lean.x < -0.9 and echo.lean.x > 0.9
  expect direct.strength / 4.0 < echo.strength < direct.strength
}

test "ripples that meet head on add up, and throw straight up" {
  var floor = thumped(hall, Vector(44.0, 40.0))
  (alone, _) = strongest(floor, Vector(64.0, 40.0), to: 50)
  floor.dent(Vector(84.0, 40.0), 50.0)
  (together, _) = strongest(floor, Vector(64.0, 40.0), to: 50)
  expect together.strength.is_near(2.0 * alone.strength, 0.01)
  expect together.lean.length() < 0.01
}

test "a pillar casts a calm shadow" {
  pillared = Room { ..hall, pillars: [Pillar { center: Vector(64.0, 40.0), radius: 5.0 }] }
  (open, _) = strongest(thumped(hall, Vector(44.0, 40.0)), Vector(78.0, 40.0), to: 90)
  (shaded, _) = strongest(thumped(pillared, Vector(44.0, 40.0)), Vector(78.0, 40.0), to: 90)
  expect shaded.strength < open.strength / 4.0
}

test "an oval wall gathers a thump at one focus onto the other" {
  floor = thumped(Room { outline: oval(Vector(64.0, 40.0), 50.0, 30.0) }, Vector(24.0, 40.0))
  (at_focus, _) = strongest(floor, Vector(104.0, 40.0))
  (beside_it, _) = strongest(floor, Vector(98.0, 52.0))
  expect at_focus.strength > 3.0 * beside_it.strength
}

test "ripples die away by themselves" {
  (late, _) = strongest(thumped(hall, Vector(30.0, 30.0)), Vector(64.0, 40.0), from: 900, to: 1000)
  expect late.strength < 2.0
}
