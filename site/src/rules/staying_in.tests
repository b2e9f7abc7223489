// These play thousands of thumps. In a file of their own, they don't slow the tests of each module
// that imports the levels.
import math { tau }
import random
import ./cup { Kind }
import ./helpers { allowed_thump, thump_and_watch }
import ./level { Level, Spot, Thump }
import ./levels {
  bay_window, far_table, heave_together, kitchen_door, last_orders, mind_your_head, oval_room,
  rush_hour,
}
import ./room { Room }
import ./round { Round }
import ./vector { Vector }

test "in every room, the floor comes to rest, and cups stay in and apart" (seed: u32) {
  set_time_limit(120s)
  var attempt = Round(levels.all[each(0..levels.all.size)])
  for turn in [seed, ~seed] {
    if attempt.stage() == :aiming { thump_and_watch(edit attempt, allowed_thump(attempt, turn)) }
  }
}

// Random play seldom drops one cup on another beside a wall. So this tucks a mug into a corner,
// lines china up in front of it, and aims the opening thump down that line.
fn crowded_at_a_corner(puzzle: Level, seed: u32) -> Level {
  plan = puzzle.room
  corners = if sharp_corners(plan).is_empty() { plan.outline } else { sharp_corners(plan) }
  var dice = random.new(seed)
  loop {
    near_corner = corners[dice.below(corners.size)] + any_way(edit dice) * (5.0 * dice.float())
    mug = pushed_clear(pushed_clear(near_corner, plan), plan)
    line = any_way(edit dice) * (6.0 + 2.0 * dice.float())
    china = [1.0, 2.0, 3.0].map(place => (Kind.china, mug + line * place))
    spot = Spot.nearest(mug + line * 5.0)
    places = china.map(it => it.1) + [spot.center()]
    mug_fits = plan.clearance(mug).distance > cup.radius - 0.1
    if mug_fits and places.all(place => plan.clearance(place).distance >= 4.0) {
      opening = Thump(spot.column, spot.row, 15 + dice.below(25))
      return Level { room: plan, cups: china + [(Kind.mug, mug)], saucers: [], opening }
    }
  }
}

fn any_way(edit dice: random.Rng) -> Vector { Vector.at_angle(tau * dice.float()) }

fn pushed_clear(place: Vector, plan: Room) -> Vector {
  clearance = plan.clearance(place)
  place + clearance.away * max(cup.radius - clearance.distance, 0.0)
}

// This leaves out the slight bends that make up a curved wall.
fn sharp_corners(plan: Room) -> List<Vector> {
  var found = List<Vector>()
  for index in 0..plan.outline.size {
    (wall, next) = (plan.wall(index), plan.wall((index + 1) % plan.outline.size))
    straightness = (wall.to - wall.from).direction().dot((next.to - next.from).direction())
    if straightness < 0.95 { found.push(wall.to) }
  }

  found
}

expect [
  (kitchen_door, 12), (oval_room, 0), (bay_window, 4), (rush_hour, 0), (heave_together, 4),
  (mind_your_head, 4), (far_table, 2), (last_orders, 0),
].all(((puzzle, corners)) => sharp_corners(puzzle.room).size == corners)

test "in every room, cups that are crowded at a corner stay in and apart" (seed: u32) {
  set_time_limit(120s)
  puzzle = crowded_at_a_corner(levels.all[each(0..levels.all.size)], seed)
  var attempt = Round(puzzle)
  thump_and_watch(edit attempt, puzzle.opening)
}
