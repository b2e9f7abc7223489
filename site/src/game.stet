// The round that's being played, and what the player can do to it.
import ./progress
import ./rules/floor { steps_per_second }
import ./rules/forecast
import ./rules/level { Spot, least_force, most_force }
import ./rules/levels
import ./rules/news { News }
import ./rules/play { Play }
import ./rules/vector { Vector }
import ./sounds

const hurried_pace = 4.0

pub var level_index = progress.first_unserved()

// This is private, so that no other file can keep a copy of it to go back to.
var current = Play(levels.all[@level_index])
pub live attempt = @current.attempt
pub live ball = @current.ball

pub var aim = @attempt.level.opening

// All that has happened in this round, each with its age in seconds.
pub var history = List<(News, F64)>()

// The floor moves in whole steps, so that a thump does the same at any frame rate. This is the part
// of a step that the last frame left over.
var steps_due = 0.0
var is_hurried = false

pub live is_ready = @current.is_ready()
pub live refusal = @attempt.refusal(@aim.spot)
pub live can_swing = @is_ready and @refusal is none
pub live foreseen = if @can_swing { forecast.of(@attempt, @aim) } else { none }

pub fn begin(index: levels.Index) {
  puzzle = levels.all[index]
  @level_index = index
  @history = []
  @current = Play(puzzle)
  @aim = puzzle.opening
}

pub fn aim_at(spot: Spot) { @aim.spot = spot }

pub fn set_force(force: Int) { @aim.force = force.clamp(least_force, most_force) }

pub fn swing() {
  sounds.wake()
  @current.swing(@aim)
}

// Plays the rest of this thump faster. The outcome is the same.
pub fn hurry() { @is_hurried = @attempt.stage() == :shaking }

// `pull` is how far the player has drawn the weight back, in cells.
pub fn advance(seconds: F64, pull: Vector) {
  for edit entry in @history { entry.1 += seconds }

  pace = if @is_hurried { hurried_pace } else { 1.0 }
  @steps_due += seconds * pace * F64(steps_per_second)
  while @steps_due >= 1.0 {
    @steps_due -= 1.0
    step(pull)
  }
}

fn step(pull: Vector) {
  for item in @current.step(@aim, pull) {
    if item is :won { progress.record(@attempt) }
    announce(item)
  }

  if @current.attempt.stage() != :shaking { @is_hurried = false }
}

fn announce(item: News) {
  @history.push((item, 0.0))
  sounds.play(item)
}
