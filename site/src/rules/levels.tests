import ./cup
import ./helpers { played, tracks }
import ./level { everywhere }
import ./round { Round }
import ./tea_set { saucer_reach }

test "every level can be won in par without spilling" {
  puzzle = all[each(0..all.size)]
  round = played(puzzle, puzzle.solution)
  expect round.stage() == :won and round.tea_set.spilled() == 0
}

test "every level has a saucer for each cup, and its crockery is clear of the walls and the rest" {
  puzzle = all[each(0..all.size)]
  expect puzzle.cups.size == puzzle.saucers.size
  crockery = puzzle.cups.map(it => it.1) + puzzle.saucers
  for index, piece in crockery {
    expect puzzle.room.clearance(piece).distance > 5.0
    expect crockery[..index].all(other => other.distance_to(piece) > saucer_reach + cup.radius)
  }
}

test "every room leaves a border of wall round the grid" {
  for corner in all.flat_map(puzzle => puzzle.room.outline) {
    expect 2.0 < corner.x < F64(room.columns - 3) and 2.0 < corner.y < F64(room.rows - 2)
  }
}

test "every level begins with a thump that's allowed, and that doesn't give the answer away" {
  puzzle = all[each(0..all.size)]
  expect played(puzzle, [puzzle.opening]).stage() == :aiming
}

// The page tests choose a room by its name, so this is what holds each to its number.
expect all.map(it => it.name) == [
  "First Order", "Tea for Two", "The Builder's Mug", "Cross Purposes", "In the Shade",
  "Off the Wall", "The Kitchen Door", "The Oval Room", "The Bay Window", "Rush Hour",
  "Heave Together", "Mind Your Head", "The Far Table", "Last Orders",
]

expect all.map(it => it.opening.is_pair()) == List.filled(10, false) + List.filled(4, true)
expect last_orders.par() == 2

test "a room's two tapes are side by side, and at least 9 cells apart" {
  :pair(left, right) = each(heave_together, mind_your_head, far_table, last_orders).reach
    else panic("it has two weights")
  across = right.left - left.right
  ahead = max(max(right.back - left.front, left.back - right.front), 0)
  expect across > 0 and across * across + ahead * ahead >= 81
}

fn lifted_by(start: Round, thump: Thump) -> List<Bool> {
  tracks(start, thump).map(track => track.any(it => it.is_airborne()))
}

test "in each room with two weights, the solution lifts a cup that neither would lift alone" {
  puzzle = each(heave_together, mind_your_head, far_table, last_orders)
  start = played(puzzle, puzzle.solution[..puzzle.par() - 1])
  thump = puzzle.solution[puzzle.par() - 1]
  cups = start.tea_set.cups.map(it => (it.kind, it.position))
  alone = Round(Level { ..puzzle, reach: :single(everywhere), cups })
  (left, right) =
    (lifted_by(alone, :single(thump.blow(:left))), lifted_by(alone, :single(thump.blow(:right))))
  both = lifted_by(start, thump)
  expect any cup in 0..cups.size { both[cup] and not left[cup] and not right[cup] }
}

// The claim that cups stay in goes by Room.clearance, so these check that against plain geometry.
fn places_all_over() -> List<Vector> {
  List.filled_by(128 * 80, cell => Vector(F64(cell % 128) + 0.25, F64(cell / 128) + 0.5))
}

// This is negative inside the box.
fn distance_from_box(place: Vector, left: F64, back: F64, right: F64, front: F64) -> F64 {
  (across, ahead) = (max(left - place.x, place.x - right), max(back - place.y, place.y - front))
  if across > 0.0 and ahead > 0.0 { Vector(across, ahead).length() } else { max(across, ahead) }
}

test "the kitchen's clearance is measured to its outer walls or to either half of its thin one" {
  for place in places_all_over() {
    from_thin_wall = min(
      distance_from_box(place, 52.5, 0.0, 57.5, 34.5),
      distance_from_box(place, 52.5, 47.5, 57.5, 80.0),
    )
    expected = min(from_thin_wall, -distance_from_box(place, 6.5, 4.5, 121.5, 75.5))
    measured = kitchen_door.room.clearance(place).distance
    expect if expected > 0.0 { measured.is_near(expected, 0.001) } else { measured <= 0.001 }
  }
}

test "the bay's clearance is positive just inside its curve and its square corners" {
  for place in places_all_over() {
    past_curve = place.x - (6.5 + (place.y - 40.0).powi(2) / 26.0)
    at_most = min(past_curve, -distance_from_box(place, 6.5, 4.5, 121.5, 75.5))
    measured = Room { outline: bay_window.room.outline }.clearance(place).distance
    expect measured <= max(at_most, 0.0) + 0.001

    // The curve is made of straight walls, which cut up to a fifth of a cell off it.
    expect measured > 0.0 or at_most < 0.2

    // From this column on, a straight wall is always nearer than the curve.
    expect place.x < 62.0 or at_most < 0.0 or measured.is_near(at_most, 0.001)
  }
}
