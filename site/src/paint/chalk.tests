import random
import ../rules/helpers { allowed_thump, any_position, forecast_for, played, tracks }
import ../rules/level { Level, Thump }
import ../rules/levels { in_the_shade }
import ../rules/round { Round }

// This goes from 0 for the darkest shade to 3 for the brightest. Each has more green than the last.
fn brightness_at(jolts: [F64], place: Vector) -> F64 {
  green = F64(tint_at(jolts, place).green)
  [(30.0, 70.0), (70.0, 180.0), (180.0, 226.0)].sum(
    ((from, to)) => ((green - from) / (to - from)).clamp(0.0, 1.0)
  )
}

// Halfway between the shade that lifts this kind of cup and the next darker one.
table edge_of_shade(kind: Kind) -> F64 {
  :china  => 0.5
  :teacup => 1.5
  :mug    => 2.5
}

test "in any room, no cup lifts from a shade that's too dark for it" (seed: u32, is_partway: Bool) {
  set_time_limit(120s)
  start = any_position(seed, is_partway)
  thump = allowed_thump(start, seed)
  jolts = forecast_for(start, thump).jolts
  for index, track in tracks(start, thump) {
    piece = start.tea_set.cups[index]
    if track.any(it => it.is_airborne()) {
      expect brightness_at(jolts, piece.position) >= edge_of_shade(piece.kind)
    }
  }
}

// Cups of every kind all over a room, each in the middle of a cell and out of the weight's way.
fn strewn_with_cups(puzzle: Level, thump: Thump, seed: u32) -> Level {
  var dice = random.new(seed), cups = List<(Kind, Vector)>()
  while cups.size < 12 {
    place = Vector(F64(dice.below(128)), F64(dice.below(80)))
    if puzzle.room.clearance(place).distance > 3.0
        and thump.sides().all(side => place.distance_to(thump.blow(side).spot.center()) > 9.0) {
      cups.push((Kind.all[cups.size % Kind.all.size], place))
    }
  }

  // The first of a pair may toss one of them under the second.
  strewn = Level { ..puzzle, cups, saucers: [] }
  if Round(strewn).refusal(thump) is none {
    strewn
  } else {
    strewn_with_cups(puzzle, thump, seed +% 1)
  }
}

test "in the middle of any cell, a cup lifts just if the shade says so" (seed: u32) {
  set_time_limit(120s)
  puzzle = levels.all[seed % levels.all.size]
  thump = allowed_thump(Round(puzzle), seed)
  start = Round(strewn_with_cups(puzzle, thump, seed))
  jolts = forecast_for(start, thump).jolts
  for index, track in tracks(start, thump) {
    piece = start.tea_set.cups[index]
    past_edge = brightness_at(jolts, piece.position) - edge_of_shade(piece.kind)

    // The shade is for the boards' top speed, and they've lost up to 1% of that when they throw.
    expect if track.any(it => it.is_airborne()) { past_edge >= 0.0 } else { past_edge < 0.0625 }
  }
}

// The shade between cells is blended from theirs, so it misses a calm that's narrower than a cell.
test "where echoes cancel between two cells, the slip still says that a cup there stays" {
  start = played(in_the_shade, [
    Thump(17, 40, 35), Thump(18, 38, 15), Thump(18, 43, 75), Thump(37, 63, 63), Thump(38, 49, 21),
  ])
  (thump, china) = (Thump(18, 50, 83), start.tea_set.cups[0])
  expect tracks(start, thump)[0].all(it => it == china)
  expect forecast_for(start, thump).prospects[0].outlooks() == [:stays]
}
