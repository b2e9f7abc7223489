// The round that's being played, and what the player can do to it.
import ./rules/floor { steps_per_second }
import ./rules/level { least_force, most_force }
import ./rules/levels
import ./rules/round { Round }
import ./rules/vector { Vector }
import ./rules/weight { Weight }

pub var attempt = Round(levels.all[0])
pub var aim = levels.all[0].opening
pub var ball = Weight(levels.all[0].opening)

// The floor moves in whole steps, so that a thump does the same at any frame rate. This is the part
// of a step that the last frame left over.
var steps_due = 0.0

pub live is_ready = @attempt.stage() == :aiming and not @ball.is_falling()
pub live refusal = @attempt.refusal(@aim.spot)
pub live can_swing = @is_ready and @refusal is none

pub fn start_over() {
  puzzle = levels.all[0]
  @attempt = Round(puzzle)
  @aim = puzzle.opening
  @ball = Weight(puzzle.opening)
}

pub fn set_force(force: Int) { @aim.force = force.clamp(least_force, most_force) }

pub fn swing() {
  if @can_swing { @ball.release(@aim) }
}

pub fn advance(seconds: F64) {
  @steps_due += seconds * F64(steps_per_second)
  while @steps_due >= 1.0 {
    @steps_due -= 1.0
    step()
  }
}

fn step() {
  if @ball.step(@aim, Vector {}) is some(thump) {
    @attempt.strike(thump) catch _ { panic("nothing moves while the weight falls") }
  }

  if @attempt.stage() == :shaking { @attempt.step() }
}
