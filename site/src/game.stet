// The round that's being played, and what the player can do to it.
import ./progress
import ./rules/floor { steps_per_second }
import ./rules/forecast
import ./rules/level { Side, Spot, Thump }
import ./rules/levels
import ./rules/news { News }
import ./rules/play { Play }
import ./rules/vector { Vector }
import ./sounds

const hurried_pace = 4.0

pub var level_index = progress.first_unserved()

// This is private, so that no other file can keep a copy of it to go back to.
var current = Play(levels.all[@level_index])
pub live attempt = @current.attempt
pub live balls = @current.balls

pub var aim = @attempt.level.opening

// The weight that the pointer, the keys and the force's slider work on.
pub var chosen = Side.left
pub live chosen_blow = @aim.blow(@chosen)

// What has happened in this round, each with its age in seconds. Take back leaves only the spills.
pub var history = List<(News, F64)>()

// The floor moves in whole steps, so that a thump does the same at any frame rate. This is the part
// of a step that the last frame left over.
var steps_due = 0.0
var is_hurried = false

// The time of the frame in which the floor last came to rest, until the next thump lands.
pub var settled_at: F64? = none

// The room's best score as the last thump began to land.
var stars_before_thump = 0

pub live is_ready = @current.is_ready()
pub live refusal = @attempt.refusal(@aim)
pub live can_swing = @is_ready and @refusal is none
pub live can_take_back = @current.can_take_back()
pub live foreseen = if @can_swing { forecast.of(@attempt, @aim) } else { none }

// The stars to show for a room. Those of a thump that's still being watched wait for its card.
pub fn stars_shown(index: levels.Index) -> Int {
  is_watched = index == @level_index and @attempt.stage() == :shaking
  if is_watched { @stars_before_thump } else { progress.best[index] }
}

pub fn begin(index: levels.Index) {
  puzzle = levels.all[index]
  @level_index = index
  @history = []
  sounds.hush()
  @current = Play(puzzle)
  @aim = puzzle.opening
  @chosen = :left
}

pub fn choose(side: Side) { @chosen = side }

// Moves every mark to where this thump has it.
pub fn copy_marks(thump: Thump) {
  for side in thump.sides() { @aim.set_spot(side, thump.blow(side).spot) }
}

pub fn set_gap(gap: Int) { @aim.set_gap(gap) }

pub fn aim_at(spot: Spot) { @aim.set_spot(@chosen, spot) }

pub fn set_force(force: Int) { @aim.set_force(@chosen, force) }

pub fn swing() {
  sounds.wake()
  @current.swing(@aim)
}

pub fn take_back() {
  @aim = @current.take_back() else return

  // The stains stay, but nothing goes on sparkling where a cup no longer is.
  @history.retain(((item, _)) => item is :spilled(_, _))
}

// Plays the rest of this thump faster. The outcome is the same.
pub fn hurry() { @is_hurried = @attempt.stage() == :shaking }

// `now` is the frame's time in milliseconds, and `pull` is how far the player has drawn the chosen
// weight back, in cells.
pub fn advance(now: F64, seconds: F64, pull: Vector) {
  for edit entry in @history { entry.1 += seconds }

  pace = if @is_hurried { hurried_pace } else { 1.0 }
  @steps_due += seconds * pace * F64(steps_per_second)
  while @steps_due >= 1.0 {
    @steps_due -= 1.0
    step(now, pull)
  }
}

fn step(now: F64, pull: Vector) {
  was_shaking = @attempt.stage() == :shaking
  for item in @current.step(@aim, @chosen, pull) { announce(item) }

  if @attempt.stage() == :shaking {
    if not was_shaking { save_outcome() }
    @settled_at = none
  } else {
    @is_hurried = false
    if was_shaking { @settled_at = now }
  }
}

// Nothing can change a thump once its first weight has landed. Its stars are saved then, so that
// there's no way to leave that loses them.
fn save_outcome() {
  @stars_before_thump = progress.best[@level_index]
  ending = @attempt.outcome()
  if ending.stage() == :won { progress.record(ending) }
}

fn announce(item: News) {
  @history.push((item, 0.0))
  sounds.play(item)
}
