import ./cup
import ./helpers { freeing_a_saucer, played, simple, thump_and_watch, tracks }
import ./level { Zone }
import ./levels { cross_purposes, first_order, oval_room, rush_hour, tea_for_two }
import ./room { Pillar, Room, oval }
import ./vector { Vector }

test "a well judged thump wins, but only once the floor is still" {
  var round = Round(simple)
  round.strike(Thump(40, 40, 33))
  while round.tea_set.served() == 0 { round.step() }
  expect round.stage() == :shaking
  while round.stage() == :shaking { round.step() }
  expect round.stage() == :won and round.thumps() == 1 and round.tea_set.spilled() == 0
  expect round.floor.heights.all(height => height == 0.0)
}

test "a feeble thump counts, and moves nothing" {
  round = played(simple, [Thump(40, 40, 10)])
  expect round.stage() == :aiming and round.thumps() == 1
  expect round.tea_set == Round(simple).tea_set
}

test "tea that's spilled on the way stays spilled when the cup is served" {
  round = played(Level { ..simple, saucers: [Vector(102.0, 40.0)] }, [
    Thump(40, 40, 42), Thump(69, 40, 25),
  ])
  expect round.stage() == :won and round.tea_set.spilled() == 1
}

test "a cup that runs dry loses the round, even on its saucer" {
  round = played(Level { ..simple, saucers: [Vector(110.0, 40.0)] }, [Thump(50, 40, 70)])
  expect round.tea_set.served() == 1 and round.stage() == :lost
  expect round.mark_fault(:left, Spot(20, 20)) == :not_now
}

test "the weight is kept off walls and crockery, and within the crane's reach" {
  round =
    Round(Level { ..simple, reach: :single(Zone { left: 0, back: 0, right: 100, front: 50 }) })
  expect round.mark_fault(:left, Spot(6, 40)) == :off_the_floor
    and round.mark_fault(:left, Spot(7, 40)) is none
  expect round.mark_fault(:left, Spot(52, 40)) == :near_crockery
    and round.mark_fault(:left, Spot(51, 40)) is none
  expect round.mark_fault(:left, Spot(88, 40)) == :near_crockery
    and round.mark_fault(:left, Spot(89, 40)) is none
  expect round.mark_fault(:left, Spot(101, 50)) == :out_of_reach
    and round.mark_fault(:left, Spot(100, 50)) is none
  expect round.mark_fault(:left, Spot(100, 51)) == :out_of_reach
}

test "there's no second thump while the floor shakes" {
  var round = Round(simple)
  round.strike(Thump(40, 40, 20))
  expect round.strike(Thump(40, 40, 20)) fails Fault.not_now
}

test "a cup in a corner can be bounced out of it" {
  round = played(Level { ..simple, cups: [(:teacup, Vector(5.2, 5.2))] }, [Thump(20, 20, 23)])
  expect simple.room.clearance(round.tea_set.cups[0].position).distance > 8.0
}

const crowded = Level {
  room: Room {
    outline: oval(Vector(64.0, 40.0), 60.0, 36.0),
    pillars: [Pillar { center: Vector(80.0, 40.0), radius: 5.0 }],
  },
  cups: [(:china, Vector(60.0, 40.0)), (:teacup, Vector(66.0, 42.0)), (:mug, Vector(62.0, 33.0))],
  saucers: [Vector(48.0, 40.0), Vector(70.0, 55.0), Vector(72.0, 25.0)],
}

test "whatever the thumps, the floor comes to rest and no cup leaves the room" (
  first: Blow,
  second: Blow,
) {
  set_time_limit(120s)
  var round = Round(crowded)
  for blow in [first, second] {
    round.strike(:single(blow)) catch _ { continue }
    for _ in 0..4 * steps_per_second {
      if round.stage() == :shaking { round.step() }
      expect round.tea_set.cups.all(
        it => crowded.room.clearance(it.position).distance > cup.radius - 0.5
      )
    }

    expect round.stage() != :shaking
  }
}

test "a cup that comes down on another in a corner isn't shoved into the wall" {
  var round = Round(tea_for_two)
  for thump in [Thump(102, 47, 64), Thump(66, 60, 60), Thump(43, 13, 26), Thump(33, 38, 47)] {
    thump_and_watch(edit round, thump)
  }
}

test "a cup that's squeezed between another and a corner isn't left standing in the wall" {
  var round = Round(cross_purposes)
  for thump in [
    Thump(28, 13, 69), Thump(69, 34, 56), Thump(100, 26, 32), Thump(56, 24, 38), Thump(87, 28, 36),
    Thump(84, 27, 37), Thump(28, 30, 57), Thump(29, 19, 42),
  ] {
    thump_and_watch(edit round, thump)
  }
}

test "a mug that comes down between a served cup and the wall doesn't share its saucer" {
  set = played(oval_room, [Thump(25, 40, 61)]).tea_set
  (teacup, mug) = (set.cups[0], set.cups[1])
  expect teacup.is_served() and not mug.is_served()
  expect mug.position.distance_to(teacup.position) > 2.0 * cup.radius - 0.1
}

test "a cup that lands beside a wall takes just the steps that it was given as it took off" {
  puzzle = first_order
  track = tracks(Round(puzzle), Thump(72, 50, 45))[0]
  flight = track[(track.find_where(it => it.is_airborne()) else panic("it hops"))..]
  :air(hop) = flight[0].footing else panic("it has just taken off")
  expect flight.find_where(it => not it.is_airborne()) == hop.steps
  expect puzzle.room.clearance(flight[hop.steps].position).distance.is_near(2.86, 0.005)
}

test "a cup that lands beside a taken saucer doesn't slide in when that's freed" {
  expect played(rush_hour, freeing_a_saucer[..1]).tea_set.cups[3].position == Vector(90.0, 68.0)
  set = played(rush_hour, freeing_a_saucer).tea_set
  mug = set.cups[2]
  expect mug.position.distance_to(Vector(95.3, 66.6)) < 0.1 and set.served() == 0
  expect mug.position.distance_to(Vector(90.0, 68.0)).is_near(5.48, 0.005)
}
