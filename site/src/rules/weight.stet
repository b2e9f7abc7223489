// The weight on its tether. However it sways on the way, it lands exactly where it was aimed.
import ./level { Thump }
import ./vector { Vector }

const falling_steps = 42

// In each step, the tether adds this share of the weight's distance from rest to its velocity, and
// the weight keeps that share of the sum.
const tension = 0.004
const momentum = 0.93

data Fall { thump: Thump, start: Vector, start_height: F64, steps_taken: Int = 0 }

pub type Weight {
  // The place on the floor that the tether hangs over.
  pub readonly trolley: Vector,
  pub readonly position: Vector,
  pub readonly height: F64,
  velocity: Vector = Vector {},
  fall: Fall? = none,
}
  // A weight never falls for longer than it should.
  claim if @fall is some(fall) { 0 <= fall.steps_taken < falling_steps }

pub fn Weight.new(aim: Thump) -> Weight {
  Weight {
    trolley: aim.first().spot.center(),
    position: aim.first().spot.center(),
    height: hoist_for(aim),
  }
}

fn hoist_for(aim: Thump) -> F64 { 9.0 + 0.2 * F64(aim.first().force) }

pub fn Weight.is_falling(self) -> Bool { @fall is not none }

pub fn Weight.coming_thump(self) -> Thump? { @fall?.thump }

pub fn Weight.release(edit self, thump: Thump) {
  @fall = Fall { thump, start: @position, start_height: @height }
  @velocity = Vector {}
}

// `pull` is how far the player has drawn the weight back. Returns the thump as the weight lands.
pub fn Weight.step(edit self, aim: Thump, pull: Vector) -> Thump? {
  // Aiming elsewhere while the weight falls changes neither its place nor its force.
  claim (result else @coming_thump()) == old @coming_thump()
  claim result is none or not @is_falling()

  if @fall is some(fall) {
    return @swing(Fall { ..fall, steps_taken: fall.steps_taken + 1 })
  }

  @trolley = @trolley.toward(aim.first().spot.center(), 0.15)
  @velocity = (@velocity + (@trolley + pull - @position) * tension) * momentum
  @position += @velocity
  @height += (hoist_for(aim) - @height) * 0.03
  none
}

fn Weight.swing(edit self, fall: Fall) -> Thump? {
  require 0 < fall.steps_taken <= falling_steps

  // It gathers speed, and comes down more steeply at the end.
  share = (F64(fall.steps_taken) / F64(falling_steps)).powi(2)
  target = fall.thump.first().spot.center()
  @trolley = @trolley.toward(target, 0.15)
  @position = fall.start.toward(target, share * (2.0 - share))
  @height = fall.start_height * (1.0 - share)

  has_landed = fall.steps_taken == falling_steps
  @fall = if has_landed { none } else { fall }
  if has_landed { fall.thump } else { none }
}
