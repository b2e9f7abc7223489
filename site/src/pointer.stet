// Aiming by mouse or finger: press on the floor, pull back for force, and let go to swing.
// With two weights, letting go only sets the one that was pressed.
import browser
import ./game
import ./paint/camera
import ./rules/level { Force, Side, Spot, least_force, most_force }
import ./rules/vector { Vector }

// These are in pixels of the screen. A drag that's shorter than the slack is only a tap.
const slack = 14.0
const pixels_per_force = 2.0
const pixels_per_cell_of_pull = 8.0
const longest_pull = 200.0

data Grip {
  pointer_id: Int,
  start: Vector,
  drag: Vector = Vector {},
  // How far any other fingers have slid since it began.
  others_drag: Vector = Vector {},
  force_before: Force,
}

var grip: Grip? = none

// The pointer that's down on the floor. It still is after a key has ended its grip.
var held_pointer: Int? = none

// The fingers that came down on the picture, and haven't been lifted.
var fingers = Set<Int>()

// A lone weight's mark follows the mouse until it's pinned, which frees the mouse to go to the
// controls.
pub var is_pinned = false

// Where the mark was before it began to follow. It goes back there if the mouse only passes over.
var resting_spot: Spot? = none

live drag = @grip?.drag else Vector {}
pub live is_pulling = @drag.length() > slack
pub live pull = @drag.limited_to(longest_pull) / pixels_per_cell_of_pull

fn spot_under(event: PointerEvent) -> Spot {
  Spot.nearest(camera.floor_under(Vector(event.x, event.y) * (camera.width / event.width)))
}

pub fn pin(spot: Spot) {
  game.aim_at(spot)
  @resting_spot = none
  @is_pinned = true
}

// A pull belongs to the weight that it began with, so this ends it.
pub fn choose(side: Side) {
  @grip = none
  game.choose(side)
}

pub fn press(event: PointerEvent) {
  if event.touch {
    // Otherwise a finger whose lifting wasn't reported would make a pinch of every later touch.
    if is_only_finger_on_screen(event) { @fingers.clear() }
    @fingers.add(event.id)
    if @fingers.size > 1 { return cancel() }
  }

  if event.button != 0 or @grip is not none { return }
  game.hurry()
  @held_pointer = event.id

  // A pair takes care to set, so a press outside its tapes that hurries the floor does no more.
  (spot, reach) = (spot_under(event), game.attempt.level.reach)
  side = reach.side_nearest(spot)
  if game.aim.is_pair() and game.attempt.stage() == :shaking and not reach.zone(side).has(spot) {
    return
  }

  game.choose(side)
  pin(spot)
  @grip = Grip {
    pointer_id: event.id,
    start: Vector(event.x, event.y),
    force_before: game.chosen_blow.force,
  }
}

fn is_only_finger_on_screen(event: PointerEvent) -> Bool {
  browser.event_of(event.handle)?.as<browser.PointerEvent>()?.is_primary == true
}

pub fn move(event: PointerEvent) {
  held = @grip else return hover(event)
  if held.pointer_id != event.id { return }
  @grip = Grip { ..held, drag: Vector(event.x, event.y) - held.start }
  pulled_force = least_force
    + ((@drag.length() - slack) / pixels_per_force).round().to_int_clamped(0, most_force)
  game.set_force(if @is_pulling { pulled_force } else { held.force_before })
}

// A pinch may have one finger off the picture. A finger that only rests there isn't one.
fn notice_pinch(event: browser.PointerEvent) {
  held = @grip else return
  is_other_finger = event.pointer_type == "touch" and event.pointer_id != held.pointer_id
  if not (is_other_finger and @fingers.has(held.pointer_id)) { return }
  others_drag = held.others_drag + Vector(event.movement_x, event.movement_y)
  if others_drag.length() > slack { cancel() } else { @grip = Grip { ..held, others_drag } }
}

fn hover(event: PointerEvent) {
  if @is_pinned or event.touch or game.aim.is_pair() { return }
  @resting_spot = @resting_spot else game.chosen_blow.spot
  game.aim_at(spot_under(event))
}

pub fn leave() {
  if @resting_spot.take() is some(spot) { game.aim_at(spot) }
}

pub fn release(event: PointerEvent) {
  _ = @fingers.swap_remove(event.id)
  if @held_pointer == event.id { @held_pointer = none }
  if @grip?.pointer_id != event.id { return }
  if @is_pulling and not game.aim.is_pair() { return swing() }
  @grip = none
  @is_pinned = game.can_swing
}

// Every swing goes through here, so that one which interrupts a pull also ends it.
pub fn swing() {
  game.swing()
  let_go()
}

pub fn cancel() {
  if @grip is some(held) { game.set_force(held.force_before) }
  let_go()
}

// The browser has taken this pointer over.
pub fn lose(event: PointerEvent) {
  _ = @fingers.swap_remove(event.id)
  abandon()
}

// For a pointer whose release won't be reported.
fn abandon() {
  @held_pointer = none
  cancel()
}

fn let_go() {
  @grip = none
  @is_pinned = false
  @resting_spot = none
}

task guard_pull {
  run while @held_pointer is not none

  window.on_pointermove(event => notice_pinch(event))

  // A button that's let go in the browser's menu, or in another window, may never be reported.
  window.on_contextmenu(event => event.prevent_default())
  await Window.wait_for(["blur"])
  abandon()
}
