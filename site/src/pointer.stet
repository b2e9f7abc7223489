// Aiming by mouse or finger: press on the floor, pull back for force, and let go to swing.
// With two weights, letting go only sets the one that was pressed.
import browser
import ./game
import ./paint/camera
import ./rules/level { Force, Side, Spot, least_force, most_force }
import ./rules/vector { Vector }

// These are in pixels of the screen. A drag that's shorter than the slack is only a tap.
const slack = 14.0
const pixels_per_force = 2.0
const pixels_per_cell_of_pull = 8.0
const longest_pull = 200.0

data Grip { pointer_id: Int, start: Vector, drag: Vector = Vector {}, force_before: Force }

var grip: Grip? = none

// The pointer that's down on the floor. It still is after a key has ended its grip.
var held_pointer: Int? = none

// A lone weight's mark follows the mouse until it's pinned, which frees the mouse to go to the
// controls.
pub var is_pinned = false

// Where the mark was before it began to follow. It goes back there if the mouse only passes over.
var resting_spot: Spot? = none

live drag = @grip?.drag else Vector {}
pub live is_pulling = @drag.length() > slack
pub live pull = @drag.limited_to(longest_pull) / pixels_per_cell_of_pull

fn spot_under(event: PointerEvent) -> Spot {
  Spot.nearest(camera.floor_under(Vector(event.x, event.y) * (camera.width / event.width)))
}

pub fn pin(spot: Spot) {
  game.aim_at(spot)
  @resting_spot = none
  @is_pinned = true
}

// A pull belongs to the weight that it began with, so this ends it.
pub fn choose(side: Side) {
  @grip = none
  game.choose(side)
}

pub fn press(event: PointerEvent) {
  if event.button != 0 or @grip is not none { return }
  game.hurry()
  @held_pointer = event.id

  // A pair takes care to set, so a press outside its tapes that hurries the floor does no more.
  (spot, reach) = (spot_under(event), game.attempt.level.reach)
  side = reach.side_nearest(spot)
  if game.aim.is_pair() and game.attempt.stage() == :shaking and not reach.zone(side).has(spot) {
    return
  }

  game.choose(side)
  pin(spot)
  @grip = Grip {
    pointer_id: event.id,
    start: Vector(event.x, event.y),
    force_before: game.chosen_blow.force,
  }
}

pub fn move(event: PointerEvent) {
  held = @grip else return hover(event)
  if held.pointer_id != event.id { return }
  @grip = Grip { ..held, drag: Vector(event.x, event.y) - held.start }
  pulled_force = least_force
    + ((@drag.length() - slack) / pixels_per_force).round().to_int_clamped(0, most_force)
  game.set_force(if @is_pulling { pulled_force } else { held.force_before })
}

fn hover(event: PointerEvent) {
  if @is_pinned or event.touch or game.aim.is_pair() { return }
  @resting_spot = @resting_spot else game.chosen_blow.spot
  game.aim_at(spot_under(event))
}

pub fn leave() {
  if @resting_spot.take() is some(spot) { game.aim_at(spot) }
}

pub fn release(event: PointerEvent) {
  if @held_pointer == event.id { @held_pointer = none }
  if @grip?.pointer_id != event.id { return }
  if @is_pulling and not game.aim.is_pair() { return swing() }
  @grip = none
  @is_pinned = game.can_swing
}

// Every swing goes through here, so that one which interrupts a pull also ends it.
pub fn swing() {
  game.swing()
  let_go()
}

pub fn cancel() {
  if @grip is some(held) { game.set_force(held.force_before) }
  let_go()
}

// For a pointer whose release won't be reported.
pub fn abandon() {
  @held_pointer = none
  cancel()
}

fn let_go() {
  @grip = none
  @is_pinned = false
  @resting_spot = none
}

// A button that's let go in the browser's menu, or in another window, may never be reported.
task guard_release {
  run while @held_pointer is not none

  window.on_contextmenu(event => event.prevent_default())
  await Window.wait_for(["blur"])
  abandon()
}
