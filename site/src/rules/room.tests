const hall = Room {
  outline: rectangle(10.0, 10.0, 100.0, 60.0),
  pillars: [Pillar { center: Vector(50.0, 30.0), radius: 5.0 }],
}

test "clearance is measured to the nearest wall or pillar, and points to open floor" {
  expect hall.clearance(Vector(13.0, 30.0)) == Clearance { distance: 3.0, away: Vector(1.0, 0.0) }
  expect hall.clearance(Vector(50.0, 37.0)) == Clearance { distance: 2.0, away: Vector(0.0, 1.0) }
}

test "clearance is negative outside the room and inside a pillar" {
  expect hall.clearance(Vector(30.0, 64.0)) == Clearance { distance: -4.0, away: Vector(0.0, -1.0) }
  expect hall.clearance(Vector(48.0, 30.0)) == Clearance { distance: -3.0, away: Vector(-1.0, 0.0) }
}

test "there are boards inside the walls, apart from under a pillar" {
  expect hall.has_boards_at(Vector(20.0, 30.0))
  expect not hall.has_boards_at(Vector(52.0, 30.0))
  expect not hall.has_boards_at(Vector(5.0, 30.0))
}

test "an oval room has no corners" {
  room = Room { outline: oval(Vector(50.0, 30.0), 40.0, 20.0) }
  expect room.has_boards_at(Vector(88.0, 30.0)) and room.has_boards_at(Vector(50.0, 12.0))
  expect not room.has_boards_at(Vector(85.0, 15.0))
}
