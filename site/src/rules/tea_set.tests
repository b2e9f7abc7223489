import random
import ./floor { Jolt }
import ./helpers { expect_apart }
import ./levels { first_order, kitchen_door }
import ./room { Pillar, rectangle }

const hall = Room { outline: rectangle(2.5, 2.5, 125.5, 77.5) }

// The thump is twenty cells to the left of this, and tosses a teacup here about twenty to the
// right.
const start = Vector(60.0, 40.0)
const landing = Vector(80.0, 40.0)

fn after_thump(take set: TeaSet, plan: Room = hall) -> TeaSet {
  var boards = Floor(plan)
  boards.dent(Vector(40.0, 40.0), 33.0)
  for step in 0..160 {
    if step == 42 { boards.muffle(0.0) }  // This leaves out the echoes.
    boards.step()
    set.step(boards, plan)
  }

  set
}

test "one wave tosses a teacup away from the thump, and spares a mug" {
  set = after_thump(TeaSet([(:teacup, start), (:mug, Vector(40.0, 63.0))], []))
  expect set.cups[0].position.distance_to(landing) < 2.0
  expect set.cups[1] == Cup(:mug, Vector(40.0, 63.0))
}

test "a cup that lands near a saucer slides into it, and one that lands wide doesn't" {
  near = after_thump(TeaSet([(:teacup, start)], [Vector(80.0, 44.0)]))
  expect near.served() == 1 and near.cups[0].position == Vector(80.0, 44.0)
  expect after_thump(TeaSet([(:teacup, start)], [Vector(80.0, 46.0)])).served() == 0
}

test "a saucer doesn't catch a cup that flies over it" {
  expect after_thump(TeaSet([(:teacup, start)], [Vector(70.0, 40.0)])).served() == 0
}

test "when two cups come down on one saucer at the same moment, it takes just one" {
  upper = (Kind.teacup, Vector(64.0, 37.2))
  lower = (Kind.teacup, Vector(64.0, 42.8))
  expect after_thump(TeaSet([each(upper, lower)], [landing])).served() == 1
  expect after_thump(TeaSet([upper, lower], [landing])).served() == 1
}

test "a cup doesn't come down inside another" {
  set = after_thump(TeaSet([(:teacup, start), (:mug, landing)], []))
  expect set.cups[0].position.distance_to(landing) >= 2.0 * cup.radius - 0.001
  expect set.cups[1].position == landing
}

test "a cup bounces off a pillar" {
  pillared = Room { ..hall, pillars: [Pillar { center: landing, radius: 4.0 }] }
  expect 62.0
    < after_thump(TeaSet([(:teacup, start)], []), plan: pillared).cups[0].position.x
    < 73.3
}

test "a cup that comes down on another isn't shoved through the kitchen's wall" {
  kitchen = kitchen_door.room
  boards = Floor(kitchen)

  // The wall is at 52.5. The china is at the top of a hop, a little nearer to it than the mug.
  var china = Cup(:china, Vector(49.8, 20.0))
  china.feel(Jolt { strength: 24.0 })
  for _ in 0..36 { china.fly() }

  var set = TeaSet { cups: [china, Cup(:mug, Vector(49.75, 20.0))], saucers: [] }
  while set.cups[0].is_airborne() { set.step(boards, kitchen) }
  expect set.cups[0].position.x < 52.5
}

fn place_near(center: Vector, edit dice: random.Rng, within: F64) -> Vector {
  center + Vector(dice.float() - 0.5, dice.float() - 0.5) * (2.0 * within)
}

// As many cups as any room has, all tossed at one place beside a corner or a pillar. Some have the
// same hop, and so come down together.
fn pile_up(plan: Room, seed: u32, has_saucer: Bool) -> TeaSet {
  var dice = random.new(seed), cups = List<Cup>()
  snags = plan.outline + plan.pillars.map(it => it.center)
  var target = Vector {}
  while plan.clearance(target).distance < cup.radius {
    target = place_near(snags[dice.below(snags.size)], edit dice, 8.0)
  }

  most_cups = levels.all.map(it => it.cups.size).max() else panic("there are rooms")
  while cups.size < most_cups {
    place = place_near(target, edit dice, 16.0)
    is_free = cups.all(it => it.position.distance_to(place) > 2.0 * cup.radius)
    if not is_free or plan.clearance(place).distance < cup.radius { continue }

    (vigor, length) = [(2.0, 23.0), (2.5, 32.0), (3.0, 41.0), (3.5, 50.0)][dice.below(4)]
    var piece = Cup(:china, place)
    piece.feel(Jolt { strength: vigor * piece.lift(), lean: (target - place) / length })
    cups.push(piece)
  }

  TeaSet { cups, saucers: if has_saucer { [target] } else { [] } }
}

fn come_down(take set: TeaSet, plan: Room) -> List<Cup> {
  still_boards = Floor(hall)
  while set.cups.any(it => it.is_airborne()) { set.step(still_boards, plan) }
  set.cups
}

test "in any room, cups that are tossed at one place come down apart" (
  seed: u32,
  has_saucer: Bool,
) {
  set_time_limit(120s)
  plan = levels.all[seed % levels.all.size].room
  expect_apart(come_down(pile_up(plan, seed, has_saucer), plan))
}

// Each of these is drawn only once in hundreds of piles.
test "a cup gets out from among three others, or from where one has just slid into a saucer" {
  (seed, has_saucer) = each((u32(1721), false), (u32(6202), true))
  plan = first_order.room
  expect_apart(come_down(pile_up(plan, seed, has_saucer), plan))
}
