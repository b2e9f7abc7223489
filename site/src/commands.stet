// What the player can ask for by a key or a button.
import widgets/shortcuts { Command }
import ./aiming
import ./focus { Press }
import ./game
import ./rules/level { Side, Spot }
import ./rules/levels

pub type Notch = Int where -1 <= it <= 1

pub type Order =
  | nudge(across: Notch, ahead: Notch)
  | add_force(Notch)
  | choose(Side)
  | change_weights
  | add_gap(Notch)
  | swing
  | call_off
  | hint
  | take_back
  | start_over

const lone_keys: List<Command<Order>> = [
  Command { id: :nudge(-1, 0), label: "Aim left", keys: "left" },
  Command { id: :nudge(1, 0), label: "Aim right", keys: "right" },
  Command { id: :nudge(0, -1), label: "Aim further", keys: "up" },
  Command { id: :nudge(0, 1), label: "Aim nearer", keys: "down" },
  Command { id: :add_force(1), label: "Harder", keys: "w" },
  Command { id: :add_force(-1), label: "Softer", keys: "s" },
  Command { id: :swing, label: "Swing", keys: "space" },
  Command { id: :call_off, label: "Call off or unpin", keys: "escape" },
  Command { id: :hint, label: "Hint", keys: "h" },
  Command { id: :take_back, label: "Take back", keys: "u" },
  Command { id: :start_over, label: "Start over", keys: "r" },
]

const pair_keys: List<Command<Order>> = [
  Command { id: :change_weights, label: "Change weights", keys: "x" },
  Command { id: :add_gap(-1), label: "Toward left first", keys: "a" },
  Command { id: :add_gap(1), label: "Toward right first", keys: "d" },
]

pub const keys: List<Command<Order>> = lone_keys + pair_keys

var listener = shortcuts.Listener()

// A hint gives the marks of the solution's first thump, so it's only good until a cup may have
// moved.
live is_first_thump = game.is_ready and game.attempt.thumps() == 0
live hint = if @is_first_thump { game.attempt.level.solution.first() } else { none }
pub live has_hint = @hint is not none

pub fn press_key(event: KeyEvent) {
  match focus.taker_of(event) {
    :game => run_shortcut(event)
    :focused_control => return
    :nobody => event.prevent_default()
  }
}

fn run_shortcut(event: KeyEvent) {
  offered = if game.aim.is_pair() { keys } else { lone_keys }
  order = @listener.press(event, offered) else return

  // There's no redo, so holding the key takes back just one thump.
  if not (event.repeat and order == :take_back) { run(order, :shortcut) }
}

pub fn run(order: Order, press: Press) {
  claim order == :start_over or game.begin never called

  is_possible = order != :take_back or game.can_take_back
  if is_possible { carry_out(order) }
  focus.after_order(order, press, is_possible)
}

fn carry_out(order: Order) {
  match order {
    :nudge(across, ahead) =>
      aiming.pin(Spot(game.chosen_blow.spot.column + across, game.chosen_blow.spot.row + ahead))
    :add_force(amount) => game.set_force(game.chosen_blow.force + amount)
    :choose(side) => aiming.choose(side)
    :change_weights => aiming.choose(if game.chosen == :left { :right } else { :left })
    :add_gap(ticks) => game.set_gap(game.aim.gap() + ticks)
    :swing if game.is_ready => aiming.swing()
    :swing => game.hurry()
    :call_off => aiming.call_off()
    :hint => if @hint is some(thump) {
      game.copy_marks(thump)
      aiming.pin(game.chosen_blow.spot)
    }
    :take_back => {
      // Calling off a pull restores its force, so that has to come first.
      aiming.call_off()
      game.take_back()
      aiming.pin(game.chosen_blow.spot)
    }
    :start_over => enter_room(game.level_index)
  }
}

pub fn enter_room(index: levels.Index) {
  aiming.call_off()
  game.begin(index)
  focus.after_new_round()

  // The focus alone may leave part of the picture, or its sentence, out of sight.
  Window.scroll_into_view("stage")
}
