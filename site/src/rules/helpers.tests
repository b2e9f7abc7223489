import random
import ./cup
import ./floor { steps_per_second }
import ./level { Level, Thump }
import ./room { Room, rectangle }
import ./round { Round }
import ./vector { Vector }

// A teacup with its saucer twenty cells to the right.
pub const simple = Level {
  room: Room { outline: rectangle(2.5, 2.5, 125.5, 77.5) },
  cups: [(:teacup, Vector(60.0, 40.0))],
  saucers: [Vector(80.0, 40.0)],
}

pub fn played(puzzle: Level, thumps: [Thump]) -> Round { continued(Round(puzzle), thumps) }

pub fn continued(take attempt: Round, thumps: [Thump]) -> Round {
  for thump in thumps {
    attempt.strike(thump)
    while attempt.stage() == :shaking { attempt.step() }
  }

  attempt
}

// Most generated thumps would be refused, or too soft to spill.
pub fn allowed_thump(attempt: Round, seed: u32) -> Thump {
  var dice = random.new(seed)
  loop {
    thump = Thump(dice.below(128), dice.below(80), 10 + dice.below(91))
    if attempt.refusal(thump.spot) is none { return thump }
  }
}

// Plays a thump, and watches at every step that no cup is in a wall or has jumped one.
pub fn thump_and_watch(edit attempt: Round, thump: Thump) {
  attempt.strike(thump)
  for _ in 0..4 * steps_per_second {
    if attempt.stage() != :shaking { break }
    before = attempt.tea_set.cups
    attempt.step()
    for index, piece in attempt.tea_set.cups {
      expect attempt.level.room.clearance(piece.position).distance > cup.radius - 0.5
      expect piece.is_served() or piece.position.distance_to(before[index].position) <= 6.0
    }
  }

  expect attempt.stage() != :shaking
}
