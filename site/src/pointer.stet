// What a mouse, a pen or fingers do on the picture: press on the floor, pull back and let go.
import browser
import ./aiming
import ./game
import ./paint/camera
import ./rules/level { Spot }
import ./rules/vector { Vector }

// At most one pointer holds the floor, and any pull is its own. It goes on holding after a key has
// ended the pull.
data Contact { id: Int, is_finger: Bool, holds_floor: Bool = false }

// The pointers that came down on the picture, and haven't been lifted.
var contacts = List<Contact>()
live holder = @contacts.first_where(it => it.holds_floor)

// How far any other fingers have slid, anywhere on the screen, since the holder pressed.
var others_drag = Vector {}

fn spot_under(event: PointerEvent) -> Spot {
  Spot.nearest(camera.floor_under(Vector(event.x, event.y) * (camera.width / event.width)))
}

pub fn press(event: PointerEvent) {
  add_contact(event)
  if event.touch and is_pinch() { return aiming.call_off() }
  if event.button != 0 or aiming.has_pull { return }
  game.hurry()
  set_holder(event.id)

  // A pair takes care to set, so a press outside its tapes that hurries the floor does no more.
  (spot, reach) = (spot_under(event), game.attempt.level.reach)
  side = reach.side_nearest(spot)
  if game.aim.is_pair() and game.attempt.stage() == :shaking and not reach.zone(side).has(spot) {
    return
  }

  aiming.begin_pull(side, spot, Vector(event.x, event.y))
}

pub fn move(event: PointerEvent) {
  if aiming.has_pull {
    if @holder?.id == event.id { aiming.pull_to(Vector(event.x, event.y)) }
  } else if not event.touch {
    aiming.follow(spot_under(event))
  }
}

pub fn lift(event: PointerEvent) {
  if aiming.has_pull and @holder?.id == event.id { aiming.let_go() }
  remove_contact(event)
}

// The browser has taken this pointer over.
pub fn lose(event: PointerEvent) {
  remove_contact(event)
  call_off_hold()
}

// For a holder whose lifting won't be reported.
fn call_off_hold() {
  set_holder(none)
  aiming.call_off()
}

fn add_contact(event: PointerEvent) {
  // A finger whose lifting wasn't reported stops counting as one. Otherwise it would make a pinch
  // of every later touch.
  if event.touch and is_only_finger_on_screen(event) {
    for edit contact in @contacts { contact.is_finger = false }
  }

  holds_floor = @holder?.id == event.id
  remove_contact(event)
  @contacts.push(Contact { id: event.id, is_finger: event.touch, holds_floor })
}

fn is_only_finger_on_screen(event: PointerEvent) -> Bool {
  browser.event_of(event.handle)?.as<browser.PointerEvent>()?.is_primary == true
}

fn remove_contact(event: PointerEvent) { @contacts.retain(it => it.id != event.id) }

fn set_holder(id: Int?) {
  for edit contact in @contacts { contact.holds_floor = contact.id == id }
  @others_drag = Vector {}
}

// A pinch has two fingers on the picture, or one that pulls while another slides elsewhere. A
// finger that only rests elsewhere doesn't make one.
fn is_pinch() -> Bool {
  @contacts.count(it => it.is_finger) > 1
    or (aiming.has_pull and @others_drag.length() > aiming.slack)
}

fn move_anywhere(event: browser.PointerEvent) {
  held = @holder else return
  is_other_finger = held.is_finger and event.pointer_type == "touch" and event.pointer_id != held.id
  if not (is_other_finger and aiming.has_pull) { return }
  @others_drag += Vector(event.movement_x, event.movement_y)
  if is_pinch() { aiming.call_off() }
}

task guard_hold {
  run while @holder is not none

  window.on_pointermove(event => move_anywhere(event))

  // A button that's let go in the browser's menu, or in another window, may never be reported.
  window.on_contextmenu(event => event.prevent_default())
  await Window.wait_for(["blur"])
  call_off_hold()
}
