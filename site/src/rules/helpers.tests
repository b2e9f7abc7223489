import ./level { Level, Thump }
import ./room { Room, rectangle }
import ./round { Round }
import ./vector { Vector }

// A teacup with its saucer twenty cells to the right.
pub const simple = Level {
  room: Room { outline: rectangle(2.5, 2.5, 125.5, 77.5) },
  cups: [(:teacup, Vector(60.0, 40.0))],
  saucers: [Vector(80.0, 40.0)],
}

pub fn played(puzzle: Level, thumps: [Thump]) -> Round { continued(Round(puzzle), thumps) }

pub fn continued(take attempt: Round, thumps: [Thump]) -> Round {
  for thump in thumps {
    attempt.strike(thump)
    while attempt.stage() == :shaking { attempt.step() }
  }

  attempt
}
