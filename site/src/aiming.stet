// An aim as it's being made, by pointer or by key: whether the mark is pinned, and any pull that's
// under way. Whatever can interrupt a pull goes through here.
import ./game
import ./rules/level { Force, Side, Spot, least_force, most_force }
import ./rules/vector { Vector }

// The mark

// A lone weight's mark follows the mouse until it's pinned, which frees the mouse to go to the
// controls.
pub var is_pinned = false

// Where the mark was before it began to follow. It goes back there if the mouse only passes over.
var resting_spot: Spot? = none

pub fn pin(spot: Spot) {
  game.aim_at(spot)
  @resting_spot = none
  @is_pinned = true
}

fn unpin() {
  @is_pinned = false
  @resting_spot = none
}

pub fn follow(spot: Spot) {
  if @is_pinned or game.aim.is_pair() { return }
  @resting_spot = @resting_spot else game.chosen_blow.spot
  game.aim_at(spot)
}

pub fn stop_following() {
  if @resting_spot.take() is some(spot) { game.aim_at(spot) }
}

// The pull

// These are in pixels of the screen. A drag that's shorter than the slack is only a tap.
pub const slack = 14.0
const pixels_per_force = 2.0
const pixels_per_cell_of_pull = 8.0
const longest_pull = 200.0

data Pull { start: Vector, drag: Vector = Vector {}, force_before: Force }

var pull: Pull? = none

live drag = @pull?.drag else Vector {}
pub live has_pull = @pull is not none
pub live is_taut = @drag.length() > slack

// How far the chosen weight is drawn back, in cells.
pub live drawn_back = @drag.limited_to(longest_pull) / pixels_per_cell_of_pull

pub fn begin_pull(side: Side, spot: Spot, start: Vector) {
  game.choose(side)
  pin(spot)
  @pull = Pull { start, force_before: game.chosen_blow.force }
}

pub fn pull_to(point: Vector) {
  current = @pull else return
  @pull = Pull { ..current, drag: point - current.start }
  pulled_force = least_force
    + ((@drag.length() - slack) / pixels_per_force).round().to_int_clamped(0, most_force)
  game.set_force(if @is_taut { pulled_force } else { current.force_before })
}

// Every pull ends in one of these two ways.
fn end_pull_keeping_force() { @pull = none }

fn end_pull_restoring_force() {
  if @pull.take() is some(ended) { game.set_force(ended.force_before) }
}

// Letting go of a taut pull swings a lone weight. With two, it only sets the one that was pressed.
pub fn let_go() {
  if @is_taut and not game.aim.is_pair() { return swing() }
  end_pull_keeping_force()
  @is_pinned = game.can_swing
}

pub fn swing() {
  game.swing()
  end_pull_keeping_force()
  unpin()
}

// A pull belongs to the weight that it began with.
pub fn choose(side: Side) {
  end_pull_keeping_force()
  game.choose(side)
}

pub fn call_off() {
  end_pull_restoring_force()
  unpin()
}
