import random
import ./cup { Cup }
import ./floor { steps_per_second }
import ./forecast { Forecast }
import ./level { Blow, Level, Thump, Zone }
import ./levels
import ./room { Room, rectangle }
import ./round { Round }
import ./vector { Vector }

// A teacup with its saucer twenty cells to the right.
pub const simple = Level {
  room: Room { outline: rectangle(2.5, 2.5, 125.5, 77.5) },
  cups: [(:teacup, Vector(60.0, 40.0))],
  saucers: [Vector(80.0, 40.0)],
}

// In Rush Hour, the last of these throws the china cup off its saucer.
pub const unseating: List<Thump> = [Thump(20, 46, 32), Thump(103, 34, 36), Thump(25, 50, 46)]

// In Rush Hour, the first of these serves a teacup. The last drops the mug beside it, and then
// tosses the teacup off.
pub const freeing_a_saucer: List<Thump> = [
  Thump(92, 19, 48), Thump(64, 19, 31), Thump(103, 19, 26), Thump(29, 42, 18), Thump(93, 23, 83),
]

// In Heave Together, this moves nothing, so it can be swung any number of times.
pub const harmless_pair = levels.heave_together.opening

pub fn played(puzzle: Level, thumps: [Thump]) -> Round { continued(Round(puzzle), thumps) }

pub fn continued(take attempt: Round, thumps: [Thump]) -> Round {
  for thump in thumps {
    attempt.strike(thump)
    while attempt.stage() == :shaking { attempt.step() }
  }

  attempt
}

pub fn forecast_for(attempt: Round, thump: Thump) -> Forecast {
  forecast.of(attempt, thump) else panic("the thump is allowed")
}

// Most generated thumps would be refused, or too soft to spill.
pub fn allowed_thump(attempt: Round, seed: u32) -> Thump {
  var dice = random.new(seed)
  loop {
    thump = match attempt.level.reach {
      :single(_) => Thump(dice.below(128), dice.below(80), 10 + dice.below(91))
      :pair(left, right) =>
        Thump.paired(blow_in(left, edit dice), blow_in(right, edit dice), dice.below(121) - 60)
    }

    if attempt.refusal(thump) is none { return thump }
  }
}

fn blow_in(tape: Zone, edit dice: random.Rng) -> Blow {
  column = tape.left + dice.below(tape.right - tape.left + 1)
  Blow(column, tape.back + dice.below(tape.front - tape.back + 1), 10 + dice.below(41))
}

// A round that's waiting for a thump, in one of the rooms. Partway through, its cups have been
// scattered, and in a room that takes several thumps, some may be on saucers.
pub fn any_position(seed: u32, is_partway: Bool) -> Round {
  puzzle = levels.all[seed % levels.all.size]
  if not is_partway { return Round(puzzle) }

  nearly_won = played(puzzle, puzzle.solution[..puzzle.par() - 1])
  scattered = continued(nearly_won, [allowed_thump(nearly_won, ~seed)])
  if scattered.stage() == :aiming { scattered } else { nearly_won }
}

// For each cup, what it is after every step when the thump is really played.
pub fn tracks(take attempt: Round, thump: Thump) -> List<List<Cup>> {
  var found = List.filled(attempt.tea_set.cups.size, List<Cup>())
  attempt.strike(thump)
  while attempt.stage() == :shaking {
    attempt.step()
    for index, piece in attempt.tea_set.cups { found[index].push(piece) }
  }

  found
}

// Plays a thump, and watches at every step that no cup is in a wall or has jumped one, and that the
// cups stand apart.
pub fn thump_and_watch(edit attempt: Round, thump: Thump) {
  attempt.strike(thump)
  for _ in 0..4 * steps_per_second {
    if attempt.stage() != :shaking { break }
    before = attempt.tea_set.cups
    attempt.step()
    for index, piece in attempt.tea_set.cups {
      expect attempt.level.room.clearance(piece.position).distance > cup.radius - 0.5
      expect piece.is_served() or piece.position.distance_to(before[index].position) <= 6.0
    }

    expect_apart(attempt.tea_set.cups)
  }

  expect attempt.stage() != :shaking
}

// No cup stands in another, whether it's on the boards or on a saucer.
pub fn expect_apart(cups: [Cup]) {
  standing = cups.filter(it => not it.is_airborne())
  for index, piece in standing {
    for other in standing[..index] {
      expect piece.position.distance_to(other.position) > 2.0 * cup.radius - 0.1
    }
  }
}
