import ./cup
import ./helpers { played }
import ./tea_set { saucer_reach }

test "every level can be won in par without spilling" {
  puzzle = all[each(0..all.size)]
  round = played(puzzle, puzzle.solution)
  expect round.stage() == :won and round.tea_set.spilled() == 0
}

test "every level has a saucer for each cup, and its china is clear of the walls and the rest" {
  puzzle = all[each(0..all.size)]
  expect puzzle.cups.size == puzzle.saucers.size
  china = puzzle.cups.map(it => it.1) + puzzle.saucers
  for index, piece in china {
    expect puzzle.room.clearance(piece).distance > 5.0
    expect china[..index].all(other => other.distance_to(piece) > saucer_reach + cup.radius)
  }
}

test "every room leaves a border of wall round the grid" {
  for corner in all.flat_map(puzzle => puzzle.room.outline) {
    expect 2.0 < corner.x < F64(room.columns - 3) and 2.0 < corner.y < F64(room.rows - 2)
  }
}

test "every level begins with a thump that's allowed, and that doesn't give the answer away" {
  puzzle = all[each(0..all.size)]
  expect played(puzzle, [puzzle.opening]).stage() == :aiming
}
