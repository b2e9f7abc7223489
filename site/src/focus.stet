// Who gets Space. That depends on what has the focus, so this also says where the focus goes.
//
// The game only gets Space while no button has the focus, so most orders hand the focus to the
// floor. The card that ends a round takes it as it appears, and the sound switch and How to play
// keep it as any button would.
import browser
import ./commands { Order }
import ./game

// Who gets a key

pub type Taker = game | focused_control | nobody

type Holder = swing_button | card_button | other_button | slider | no_control

// For this many milliseconds after the floor settles, Space was probably meant to hurry it.
const late_hurry = 500.0

table taker_of_space(holder: Holder, is_late_hurry: Bool) -> Taker {
  :other_button                 | _     => :focused_control
  _                             | true  => :nobody
  :swing_button or :card_button | false => :focused_control
  :slider or :no_control        | false => :game
}

pub fn taker_of(event: KeyEvent) -> Taker {
  // Holding Space mustn't waste a thump as soon as the floor has settled, or press a button that
  // has taken the focus since. Nor may holding Enter press a button over and over.
  if event.repeat and event.key is " " | "Enter" { return :nobody }

  if event.key == " " {
    is_late_hurry = game.settled_at is some(time) and event.time_stamp <= time + late_hurry
    return taker_of_space(holder(), is_late_hurry)
  }

  if event.key.starts_with("Arrow") and holder() == :slider { :focused_control } else { :game }
}

fn holder() -> Holder {
  if is_on("button.swing") { return :swing_button }
  if is_on(".verdict button") { return :card_button }
  if is_on("button") { return :other_button }
  if is_on("input") { :slider } else { :no_control }
}

fn is_on(selector: Str) -> Bool {
  document.active_element is some(focused) and focused.matches(selector)
}

// Where the focus goes

// How an order was given.
pub type Press = shortcut | button_by_key | button_by_pointer

// Space and Enter press a button with a click that has no count.
pub fn press_of(click: PointerEvent) -> Press {
  if click.click_count == 0 { :button_by_key } else { :button_by_pointer }
}

type Move = stay | to_floor | to_floor_without_scrolling

// Take back and the gap's buttons are made to be pressed again and again. So they keep the focus
// for a key, and don't scroll out from under a finger. With nothing to take back, whatever has the
// focus keeps it, even the card.
table move_after(order: Order, press: Press, was_carried_out: Bool) -> Move {
  _                         | _              | false => :stay
  :take_back or :add_gap(_) | :button_by_key | true  => :stay
  :take_back or :add_gap(_) | _              | true  => :to_floor_without_scrolling
  _                         | _              | true  => :to_floor
}

// A disabled button loses the focus, and then Space would swing. So while this is true, Take back
// only says that it's disabled.
pub var is_kept_on_take_back = false

pub fn after_order(order: Order, press: Press, was_carried_out: Bool) {
  if order == :take_back and press != :shortcut { @is_kept_on_take_back = press == :button_by_key }
  make(move_after(order, press, was_carried_out))
}

// Going to another window is a blur too, but the focus is still there on coming back.
pub fn after_take_back_blurs() {
  if not is_on("#take-back") { @is_kept_on_take_back = false }
}

// The browser gives the floor the focus for a click or a tap, but not for a pull by finger or pen.
pub fn after_press_on_floor(event: PointerEvent) {
  if (event.touch or event.pen) and is_on(".controls button") { make(:to_floor_without_scrolling) }
}

pub fn after_new_round() { make(:to_floor) }

fn make(move: Move) {
  match move {
    :stay => return
    :to_floor => Window.focus("floor")
    :to_floor_without_scrolling => if document.get_element_by_id("floor") is some(floor) {
      floor.focus(prevent_scroll: true)
    }
  }
}
