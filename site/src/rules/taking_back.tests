import ./cup { Footing }
import ./helpers { allowed_thump, any_position, continued, played, simple, unseating }
import ./level { Blow, Thump }
import ./levels { first_order, last_orders, mind_your_head, rush_hour }
import ./play { Play }
import ./round { Round, Stage }
import ./stars
import ./vector { Vector }

fn places(attempt: Round) -> List<(Vector, Footing)> {
  attempt.tea_set.cups.map(it => (it.position, it.footing))
}

fn sips(attempt: Round) -> List<Int> { attempt.tea_set.cups.map(it => Int(it.sips)) }

fn is_near(attempt: Round, index: Int, column: F64, row: F64) -> Bool {
  attempt.tea_set.cups[index].position.distance_to(Vector(column, row)) < 0.1
}

test "in Rush Hour, each thump goes back in turn, to just the round that it was swung in" {
  set_time_limit(120s)
  (puzzle, thumps) = (rush_hour, unseating)
  var attempt = played(puzzle, thumps)
  expect attempt.tea_set.served() == 2 and not attempt.tea_set.cups[0].is_served()

  expect attempt.take_back() == thumps[2] and attempt == played(puzzle, thumps[..2])
  expect attempt.tea_set.cups[0].saucer() == 0 and is_near(attempt, 0, 50.0, 14.0)
  expect is_near(attempt, 1, 56.6, 61.6)
  expect stars.earned_by(continued(attempt, [Thump(47, 59, 15)])) == 3

  expect attempt.take_back() == thumps[1] and attempt == played(puzzle, thumps[..1])
  expect attempt.tea_set.served() == 1 and is_near(attempt, 2, 92.0, 30.0)
  expect attempt.take_back() == thumps[0] and attempt == Round(puzzle)
}

test "in Last Orders, a pair goes back as one thump" {
  set_time_limit(120s)
  near_miss = Thump.paired(Blow(43, 56, 49), Blow(81, 60, 38), -28)
  var attempt =
    played(last_orders, [Thump.paired(Blow(51, 57, 29), Blow(85, 64, 19), 47), near_miss])
  expect attempt.tea_set.cups[1].is_served() and is_near(attempt, 2, 82.1, 34.9)

  expect attempt.take_back() == near_miss and attempt.thumps() == 1
  expect is_near(attempt, 1, 48.0, 37.0) and is_near(attempt, 2, 87.0, 32.0)
  expect attempt.tea_set.cups.map(it => it.is_served()) == [true, false, false, true]
}

test "a spill that's taken back stays spilled, costs its star, and can add up to a dry cup" {
  set_time_limit(120s)
  (puzzle, sloppy) = (first_order, Thump(40, 42, 50))
  var attempt = Round(puzzle)
  for left in [4, 3, 2, 1] {
    attempt = continued(attempt, [sloppy])
    _ = attempt.take_back()
    expect sips(attempt) == [left] and places(attempt) == places(Round(puzzle))
  }

  expect stars.earned_by(continued(attempt, [Thump(40, 42, 39)])) == 2
  expect continued(attempt, [sloppy]).stage() == :lost
}

test "any thump goes back without its tea, and then sends the cups to the same places" (
  position: u32,
  seed: u32,
  is_partway: Bool,
) {
  set_time_limit(120s)
  before = any_position(position, is_partway)
  thump = allowed_thump(before, seed)
  after = continued(before, [thump])
  if after.stage() != :aiming { return }

  var back = copy after
  expect back.take_back() == thump and back.thumps() == before.thumps()
  expect places(back) == places(before) and sips(back) == sips(after)
  expect places(continued(back, [thump])) == places(after)
}

test "nothing goes back before a swing, or at any step until the floor is at rest" {
  set_time_limit(120s)
  var game = Play(mind_your_head)
  expect game.take_back() is none

  // The second swing has an earlier thump that could wrongly be taken back as its weights fall.
  feeble = Thump.paired(Blow(14, 68, 10), Blow(60, 68, 10), 0)
  thump = Thump.paired(Blow(28, 40, 24), Blow(54, 40, 10), -37)
  for swung in [feeble, thump] {
    game.swing(swung)
    while not game.is_ready() {
      expect game.take_back() is none
      _ = game.step(mind_your_head.opening, :left, Vector {})
    }
  }

  expect game.attempt.thumps() == 2 and is_near(game.attempt, 0, 59.5, 40.0)
  expect game.take_back() == thump and game.take_back() == feeble and game.take_back() is none
}

test "nothing goes back once the round is won or lost" {
  (thump, ending) = each((Thump(40, 40, 33), Stage.won), (Thump(50, 40, 100), Stage.lost))
  var game = Play(simple)
  game.swing(thump)
  for _ in 0..600 { _ = game.step(thump, :left, Vector {}) }

  expect game.take_back() is none and game.attempt.stage() == ending
}
