// What the player can ask for by a key or a button.
import browser
import widgets/shortcuts { Command }
import ./game
import ./pointer
import ./rules/level { Side, Spot }
import ./rules/levels

pub type Notch = Int where -1 <= it <= 1

pub type Order =
  | nudge(across: Notch, ahead: Notch)
  | add_force(Notch)
  | choose(Side)
  | change_weights
  | add_gap(Notch)
  | swing
  | let_go
  | hint
  | take_back
  | start_over

const lone_keys: List<Command<Order>> = [
  Command { id: :nudge(-1, 0), label: "Aim left", keys: "left" },
  Command { id: :nudge(1, 0), label: "Aim right", keys: "right" },
  Command { id: :nudge(0, -1), label: "Aim further", keys: "up" },
  Command { id: :nudge(0, 1), label: "Aim nearer", keys: "down" },
  Command { id: :add_force(1), label: "Harder", keys: "w" },
  Command { id: :add_force(-1), label: "Softer", keys: "s" },
  Command { id: :swing, label: "Swing", keys: "space" },
  Command { id: :let_go, label: "Call off or unpin", keys: "escape" },
  Command { id: :hint, label: "Hint", keys: "h" },
  Command { id: :take_back, label: "Take back", keys: "u" },
  Command { id: :start_over, label: "Start over", keys: "r" },
]

const pair_keys: List<Command<Order>> = [
  Command { id: :change_weights, label: "Change weights", keys: "x" },
  Command { id: :add_gap(-1), label: "Toward left first", keys: "a" },
  Command { id: :add_gap(1), label: "Toward right first", keys: "d" },
]

pub const keys: List<Command<Order>> = lone_keys + pair_keys

// For this many milliseconds after the floor settles, Space was probably meant to hurry it.
const late_hurry = 500.0

var listener = shortcuts.Listener()

// A hint gives the marks of the solution's first thump, so it's only good until a cup may have
// moved.
live is_first_thump = game.is_ready and game.attempt.thumps == 0
live hint = if @is_first_thump { game.attempt.level.solution.first() } else { none }
pub live has_hint = @hint is not none

pub fn press(event: KeyEvent) {
  // Holding Space mustn't waste a thump as soon as the floor has settled, or press a button that
  // has taken the focus since. Nor may holding Enter press a button over and over.
  if event.repeat and event.key is " " | "Enter" { return event.prevent_default() }
  if is_late_hurry(event) { return event.prevent_default() }
  if is_for_focused_control(event.key) { return }
  offered = if game.aim.is_pair() { keys } else { lone_keys }
  order = @listener.press(event, offered) else return

  // There's no redo, so holding the key takes back just one thump.
  if not (event.repeat and order == :take_back) { run(order) }
}

// Such a press mustn't swing or leave the card, but any other button still takes it.
fn is_late_hurry(event: KeyEvent) -> Bool {
  settled_at = game.settled_at else return false
  event.key == " "
    and event.time_stamp <= settled_at + late_hurry
    and not is_focus_on("button:not(.swing, .verdict *)")
}

// A button keeps Space, and a slider keeps the arrows.
fn is_for_focused_control(key: Str) -> Bool {
  (key == " " and is_focus_on("button")) or (key.starts_with("Arrow") and is_focus_on("input"))
}

pub fn is_focus_on(selector: Str) -> Bool {
  document.active_element is some(focused) and focused.matches(selector)
}

// With `keeps_focus`, a button that was pressed by key can be pressed again.
pub fn run(order: Order, keeps_focus: Bool = false) {
  claim order == :start_over or game.begin never called

  match order {
    :nudge(across, ahead) =>
      pointer.pin(Spot(game.chosen_blow.spot.column + across, game.chosen_blow.spot.row + ahead))
    :add_force(amount) => game.set_force(game.chosen_blow.force + amount)
    :choose(side) => pointer.choose(side)
    :change_weights => pointer.choose(if game.chosen == :left { :right } else { :left })
    :add_gap(ticks) => game.set_gap(game.aim.gap() + ticks)
    :swing if game.is_ready => pointer.swing()
    :swing => game.hurry()
    :let_go => pointer.cancel()
    :hint => if @hint is some(thump) {
      game.copy_marks(thump)
      pointer.pin(game.chosen_blow.spot)
    }
    :take_back if game.can_take_back => {
      // Ending a pull resets its force, so that has to come first.
      pointer.cancel()
      game.take_back()
      pointer.pin(game.chosen_blow.spot)
    }
    :take_back => return  // The card keeps the focus.
    :start_over => enter_room(game.level_index)
  }

  if keeps_focus { return }
  if order is :add_gap(_) | :take_back { focus_floor_in_place() } else { focus_floor() }
}

// The browser gives the floor the focus for a click or a tap, but not for a pull by finger or pen.
pub fn press_floor(event: PointerEvent) {
  if (event.touch or event.pen) and is_focus_on(".controls button") { focus_floor_in_place() }
  pointer.press(event)
}

pub fn enter_room(index: levels.Index) {
  pointer.cancel()
  game.begin(index)
  focus_floor()

  // The focus alone may leave part of the picture, or its sentence, out of sight.
  Window.scroll_into_view("stage")
}

// Otherwise Space would press the last button again, in place of swinging.
fn focus_floor() { Window.focus("floor") }

// A button that's tapped again and again mustn't scroll out from under the finger.
fn focus_floor_in_place() {
  if document.get_element_by_id("floor") is some(floor) { floor.focus(prevent_scroll: true) }
}
